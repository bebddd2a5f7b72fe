// Compares what's published with a plain model of the rules, over generated evenings.
import csv
import ./calls
import ./events { Ruling, Sms, Verdict }
import ./sample { deliver, empty_tally, minute }
import ./snapshot

table Place | code: Str | region: Str {
  accra     | "GA01"    | "Greater Accra"
  kumasi    | "AS01"    | "Ashanti"
}

table Person | phone: Str      | post: Place? {
  ama        | "0240000001"    | :accra
  kofi       | "233240000002"  | :accra
  yaw        | "+233240000004" | :kumasi
  stranger   | "0209999999"    | none
}

table Figures | ado: Int | boa: Int | rejected: Int | total: Int {
  plain       | 10       | 20       | 1             | 31
  swapped     | 20       | 10       | 1             | 31
  landslide   | 300      | 0        | 7             | 307
  miscounted  | 10       | 21       | 1             | 31
}

type Step =
  | report(Person, Figures, in_parts: Bool)
  | report_again(Person, Figures, leftover: Figures)
  | report_on(Place, Person, Figures)
  | confirm(Place, Figures)
  | exclude(Place)

fn Figures.adds_up(self) -> Bool { @ado + @boa + @rejected == @total }
fn Figures.top(self) -> Text { "ADO {@ado} BOA {@boa}" }
fn Figures.bottom(self) -> Text { "REJ {@rejected} TOTAL {@total}" }

type Model {
  reports: Map<Person, Figures> = Map(),
  confirmed: Map<Place, Figures> = Map(),
  ruled: Set<Place> = Set(),
  owing: Set<Person> = Set(),
}

fn Model.hear(edit self, place: Place, person: Person, figures: Figures) {
  if person.post == place and figures.adds_up() {
    @reports[person] = figures
    @owing.swap_remove(person)
  } else {
    @owing.add(person)
  }
}

fn Model.rule(edit self, place: Place, figures: Figures?) {
  @ruled.add(place)
  @confirmed.swap_remove(place)
  if figures is some(given) { @confirmed[place] = given }
  @reports.retain((person, _) => person.post != place)
  @owing.retain(person => person.post != place)
}

fn Model.versions(self, place: Place) -> List<Figures> {
  Person.all.filter(person => person.post == place).filter_map(person => copy @reports.get(person))
}

fn Model.counted(self, place: Place) -> Figures? {
  if @ruled.has(place) { return @confirmed.get(place) }
  versions = @versions(place)
  if Set.of(versions).size == 1 { versions[0] } else { none }
}

// The last four cells of a region's row.
fn Model.totals(self, region: Str) -> Text {
  places = Place.all.filter(place => region == "National" or place.region == region)
  all = places.filter_map(place => @counted(place))
  "{all.sum(f => f.ado)},{all.sum(f => f.boa)},{all.sum(f => f.rejected)},{all.sum(f => f.total)}"
}

fn Model.needs_call(self, person: Person) -> Bool {
  place = person.post else return false
  @owing.has(person) or @versions(place).any(figures => @counted(place) != figures)
}

test "the totals and the calls match the model after every step" (steps: List<Step>) {
  var count = empty_tally(), model = Model {}
  for at, step in steps {
    match step {
      :report(person, figures, in_parts) => {
        place = person.post else :accra
        if in_parts {
          deliver(edit count, at, person.phone, "{place.code} 1/2 {figures.top()}")
          deliver(edit count, at, person.phone, "{place.code} 2/2 {figures.bottom()}")
        } else {
          deliver(edit count, at, person.phone, "{place.code} {figures.top()} {figures.bottom()}")
        }

        model.hear(place, person, figures)
      }
      :report_again(person, figures, leftover) => {
        place = person.post else :accra
        earlier = minute(at) - 1s
        text = "{place.code} 2/2 {leftover.bottom()}"
        _ = count.apply(:text(Sms { from: person.phone, sent: earlier, text }), earlier)
        deliver(edit count, at, person.phone, "{place.code} 1/2 {figures.top()}")
        deliver(edit count, at, person.phone, "{place.code} 2/2 {figures.bottom()}")
        model.hear(place, person, figures)
      }
      :report_on(place, person, figures) => {
        deliver(edit count, at, person.phone, "{place.code} {figures.top()} {figures.bottom()}")
        model.hear(place, person, figures)
      }
      :confirm(place, figures) => {
        _ = count.apply(
          ruling(place, :confirm("{figures.top()} {figures.bottom()}"), at),
          minute(at),
        )
        if figures.adds_up() { model.rule(place, figures) }
      }
      :exclude(place) => {
        _ = count.apply(ruling(place, :exclude, at), minute(at))
        model.rule(place, none)
      }
    }

    for row in csv.rows(snapshot.render(count, minute(at)), ',')[1..] {
      expect row.last_items(4).join(",") == model.totals(row[1])
    }

    listed =
      csv.rows(calls.render(count, minute(at + 30)), ',')[1..].map(row => row[2].lower_ascii())
    expect listed
      == Person.all.filter(person => model.needs_call(person)).map(person => "{person.name}")
  }
}

fn ruling(place: Place, verdict: Verdict, at: Int) -> events.Event {
  :ruling(Ruling { station: place.code, verdict, clerk: "Efua", made: minute(at) })
}
