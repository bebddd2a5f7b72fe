// Compares what's published with a plain model of the rules, over generated evenings.
import csv
import time
import ./calls
import ./election { Election }
import ./events { Ruling, Sms, Verdict }
import ./query { Timing }
import ./sample { deliver, minute }
import ./snapshot
import ./tally { Tally }

// A region's stations aren't next to each other, and nobody observes the last.
table Place | code: Str | region: Str     | registered: Int {
  accra     | "GA01"    | "Greater Accra" | 500
  kumasi    | "AS01"    | "Ashanti"       | 307
  tema      | "GA02"    | "Greater Accra" | 306
  ada       | "GA03"    | "Greater Accra" | 1000
}

// Nor are a station's observers. Two of Accra's three could outvote the other.
table Person | phone: Str       | dialed: Str    | post: Place? {
  ama        | "0240000001"     | "024 000 0001" | :accra
  yaw        | "+233240000004"  | "024 000 0004" | :kumasi
  kofi       | "233240000002"   | "024 000 0002" | :accra
  esi        | "00233240000003" | "024 000 0003" | :tema
  abena      | "024-000-0005"   | "024 000 0005" | :accra
  stranger   | "0209999999"     | "020 999 9999" | none
}

table Figures | ado: Int | boa: Int | rejected: Int | total: Int {
  plain       | 10       | 20       | 1             | 31
  swapped     | 20       | 10       | 1             | 31
  landslide   | 300      | 0        | 7             | 307
  miscounted  | 10       | 21       | 1             | 31
}

type Step =
  | report(Person, Figures, in_parts: Bool)
  | report_again(Person, Figures, leftover: Figures)
  | report_on(Place, Person, Figures)
  | confirm(Place, Figures)
  | exclude(Place)

fn Figures.is_good_at(self, place: Place) -> Bool {
  @ado + @boa + @rejected == @total and @total <= place.registered
}

fn Figures.top(self) -> Text { "ADO {@ado} BOA {@boa}" }
fn Figures.bottom(self) -> Text { "REJ {@rejected} TOTAL {@total}" }

fn Place.team(self) -> List<Person> { Person.all.filter(person => person.post == self) }

type Model {
  reports: Map<Person, Figures> = Map(),
  confirmed: Map<Place, Figures> = Map(),
  ruled: Set<Place> = Set(),
  owing: Set<Person> = Set(),
}

fn Model.hear(edit self, place: Place, person: Person, figures: Figures) {
  if person.post == place and figures.is_good_at(place) {
    @reports[person] = figures
    @owing.swap_remove(person)
  } else {
    @owing.add(person)
  }
}

fn Model.rule(edit self, place: Place, figures: Figures?) {
  @ruled.add(place)
  @confirmed.swap_remove(place)
  if figures is some(given) { @confirmed[place] = given }
  @reports.retain((person, _) => person.post != place)
  @owing.retain(person => person.post != place)
}

fn Model.versions(self, place: Place) -> List<Figures> {
  place.team().filter_map(person => copy @reports.get(person))
}

fn Model.counted(self, place: Place) -> Figures? {
  if @ruled.has(place) { return @confirmed.get(place) }
  versions = @versions(place)
  if Set.of(versions).size == 1 { versions[0] } else { none }
}

type Status = accepted | incomplete | disputed | excluded | silent

fn Model.status(self, place: Place) -> Status {
  if @counted(place) is not none { return :accepted }
  if @ruled.has(place) { return :excluded }
  if not @versions(place).is_empty() { return :disputed }
  if place.team().any(person => @owing.has(person)) { :incomplete } else { :silent }
}

// A region's row, by heading.
fn Model.row(self, region: Str, now: Moment) -> Map<Text, Text> {
  places = Place.all.filter(place => region == "National" or place.region == region)
  counted = places.filter_map(place => @counted(place))
  missing = places.filter(place => @counted(place) is none)
  coverage = (F64(counted.size) / F64(places.size) * 1000.0).floor() / 10.0
  var row = Map<Text, Text>()
  row["as_of"] = time.format(now)
  row["region"] = region
  row["coverage"] = "{coverage.to_fixed(1)}%"
  row["stations"] = "{places.size}"
  for status in Status.all {
    row[status.name] = "{places.count(place => @status(place) == status)}"
  }

  row["voters"] = "{places.sum(place => place.registered)}"
  row["voters_missing"] = "{missing.sum(place => place.registered)}"
  row["ADO"] = "{counted.sum(figures => figures.ado)}"
  row["BOA"] = "{counted.sum(figures => figures.boa)}"
  row["rejected"] = "{counted.sum(figures => figures.rejected)}"
  row["ballots"] = "{counted.sum(figures => figures.total)}"
  row
}

fn Model.needs_call(self, person: Person) -> Bool {
  place = person.post else return false
  @owing.has(person) or @versions(place).any(figures => @counted(place) != figures)
}

fn empty_tally() -> Tally {
  var stations = "station,region,registered\n", observers = "phone,name,station\n"
  for place in Place.all {
    stations.add("{place.code},{place.region},{place.registered}\n")
  }

  for person in Person.all {
    if person.post is some(place) {
      observers.add("{person.dialed},{person.name},{place.code}\n")
    }
  }

  roster = Election.read("code\nADO\nBOA\n", stations, observers)
  Tally(roster, Timing { part_wait: 3m, escalate_after: 30m })
}

fn by_heading(file: Str) -> List<Map<Text, Text>> {
  rows = csv.rows(file, ',')
  rows[1..].map(row => Map.of_pairs(List.filled_by(row.size, at => (rows[0][at], row[at]))))
}

test "the totals and the calls match the model after every step" (steps: List<Step>) {
  var count = empty_tally(), model = Model {}
  for at, step in steps {
    match step {
      :report(person, figures, in_parts) => {
        place = person.post else :accra
        if in_parts {
          deliver(edit count, at, person.phone, "{place.code} 1/2 {figures.top()}")
          deliver(edit count, at, person.phone, "{place.code} 2/2 {figures.bottom()}")
        } else {
          deliver(edit count, at, person.phone, "{place.code} {figures.top()} {figures.bottom()}")
        }

        model.hear(place, person, figures)
      }
      :report_again(person, figures, leftover) => {
        place = person.post else :accra
        earlier = minute(at) - 1s
        text = "{place.code} 2/2 {leftover.bottom()}"
        _ = count.apply(:text(Sms { from: person.phone, sent: earlier, text }), earlier)
        deliver(edit count, at, person.phone, "{place.code} 1/2 {figures.top()}")
        deliver(edit count, at, person.phone, "{place.code} 2/2 {figures.bottom()}")
        model.hear(place, person, figures)
      }
      :report_on(place, person, figures) => {
        deliver(edit count, at, person.phone, "{place.code} {figures.top()} {figures.bottom()}")
        model.hear(place, person, figures)
      }
      :confirm(place, figures) => {
        _ = count.apply(
          ruling(place, :confirm("{figures.top()} {figures.bottom()}"), at),
          minute(at),
        )
        if figures.is_good_at(place) { model.rule(place, figures) }
      }
      :exclude(place) => {
        _ = count.apply(ruling(place, :exclude, at), minute(at))
        model.rule(place, none)
      }
    }

    expect by_heading(snapshot.render(count, minute(at)))
      == ["Greater Accra", "Ashanti", "National"].map(region => model.row(region, minute(at)))

    listed =
      csv.rows(calls.render(count, minute(at + 30)), ',')[1..].map(row => row[2].lower_ascii())
    expect listed
      == Place.all
        .flat_map(place => place.team())
        .filter(person => model.needs_call(person))
        .map(person => "{person.name}")
  }
}

fn ruling(place: Place, verdict: Verdict, at: Int) -> events.Event {
  :ruling(Ruling { station: place.code, verdict, clerk: "Efua", made: minute(at) })
}
