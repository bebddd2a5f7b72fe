// Compares what's published with a plain model of the rules, over generated evenings.
import csv
import time
import ./calls
import ./election { Election }
import ./events { AttemptEnd, Delivery, Ruling, Sms, Verdict }
import ./holds { Book }
import ./query { Timing }
import ./snapshot
import ./tally { Tally }

// A region's stations aren't next to each other, and nobody observes the last.
table Place | code: Str | region: Str     | registered: Int {
  accra     | "GA01"    | "Greater Accra" | 500
  kumasi    | "AS01"    | "Ashanti"       | 307
  tema      | "GA02"    | "Greater Accra" | 306
  ada       | "GA03"    | "Greater Accra" | 1000
}

// Nor are a station's observers. Two of Accra's three could outvote the other.
table Person | phone: Str       | dialed: Str    | post: Place? {
  ama        | "0240000001"     | "024 000 0001" | :accra
  yaw        | "+233240000004"  | "024 000 0004" | :kumasi
  kofi       | "233240000002"   | "024 000 0002" | :accra
  esi        | "00233240000003" | "024 000 0003" | :tema
  abena      | "024-000-0005"   | "024 000 0005" | :accra
  stranger   | "0209999999"     | "020 999 9999" | none
}

table Figures | ado: Int | boa: Int | rejected: Int | total: Int {
  plain       | 10       | 20       | 1             | 31
  rival       | 20       | 10       | 1             | 31
  landslide   | 300      | 0        | 7             | 307
  miscounted  | 10       | 21       | 1             | 31
}

// What a text has after its station code. A report in two parts is a top and a bottom.
type Message = whole(Figures) | top(Figures) | bottom(Figures)

fn Figures.top(self) -> Text { "ADO {@ado} BOA {@boa}" }
fn Figures.bottom(self) -> Text { "REJ {@rejected} TOTAL {@total}" }
fn Figures.whole(self) -> Text { "{@top()} {@bottom()}" }

fn Place.team(self) -> List<Person> { Person.all.filter(person => person.post == self) }

data Version { ado: Int, boa: Int, rejected: Int, total: Int }

fn joined(top: Figures, bottom: Figures) -> Version {
  Version { ado: top.ado, boa: top.boa, rejected: bottom.rejected, total: bottom.total }
}

fn Version.text(self) -> Text { "ADO {@ado} BOA {@boa} REJ {@rejected} TOTAL {@total}" }

fn Version.has(self, message: Message) -> Bool {
  match message {
    :whole(figures) => self == joined(figures, figures)
    :top(part) => (part.ado, part.boa) == (@ado, @boa)
    :bottom(part) => (part.rejected, part.total) == (@rejected, @total)
  }
}

fn Version.mistake_at(self, place: Place) -> Text? {
  sum = @ado + @boa + @rejected
  if sum != @total {
    return "The votes and REJ add up to {sum}, but TOTAL is {@total}"
  }

  if @total <= place.registered { return none }
  "TOTAL is {@total}, but only {place.registered} voters are registered"
}

// An observer's open problem. `since` is when she last had none, and `changed` is when it became
// this mistake. `outcome` is none until the gateway has sent or refused it. `told` is the last
// mistake that the gateway sent or refused, and which it did.
data Trouble {
  mistake: Text,
  since: Moment,
  changed: Moment,
  due: Moment,
  outcome: Delivery?,
  texts: Int,
  told: (Text, Delivery)?,
}

// What's known of one observer. `top` and `bottom` are the parts that are held. `said` has all of
// her texts, with none for one that began with another station's code.
data Page {
  said: List<Message?> = [],
  report: Version? = none,
  trouble: Trouble? = none,
  top: Figures? = none,
  bottom: Figures? = none,
}

fn Page.hear(edit self, post: Place, named: Place, message: Message, now: Moment) {
  previous = copy @said.last() else none
  @said.push(if named == post { message } else { none })
  if @trouble is none and (named != post or message is :top(_)) { @drop_parts() }
  if named != post {
    return @complain("The text began with '{named.code}'", now, 0s)
  }

  match message {
    :whole(figures) => {
      @top = figures
      @bottom = figures
    }
    :top(figures) => @top = figures
    :bottom(figures) => {
      if previous is some(:top(just_sent)) { @top = just_sent }
      @bottom = figures
    }
  }

  if @top is some(top) and @bottom is some(bottom) {
    version = joined(top, bottom)
    @drop_parts()
    if version.mistake_at(post) is some(mistake) { return @complain(mistake, now, 0s) }
    @report = version
    @trouble = none
  } else if @trouble is not none or not @is_spare(message) {
    @complain("Still missing {if @top is none { 1 } else { 2 }}/2", now, 3m)
  }
}

fn Page.drop_parts(edit self) {
  @top = none
  @bottom = none
}

fn Page.is_spare(self, message: Message) -> Bool {
  message is not :whole(_) and @report is some(report) and report.has(message)
}

fn Page.complain(edit self, mistake: Str, now: Moment, wait: Duration) {
  if @trouble?.mistake == mistake { return }
  since = @trouble?.since else now
  texts = @trouble?.texts else 0
  told = copy @trouble?.told
  outcome: Delivery? = if told is some((same, how)) and same == mistake { how } else { none }
  @trouble = Trouble { mistake, since, changed: now, due: now + wait, outcome, texts, told }
}

// `pages` has the observers who have sent something since their station's last ruling.
// `confirmed` has the figures of that ruling, whether or not they pass.
type Model {
  pages: Map<Person, Page> = Map(),
  confirmed: Map<Place, Version> = Map(),
  ruled: Set<Place> = Set(),
}

fn Model.rule(edit self, place: Place, version: Version?) {
  @ruled.add(place)
  @confirmed.swap_remove(place)
  if version is some(given) { @confirmed[place] = given }
  @pages.retain((person, _) => person.post != place)
}

// Tries to text whoever has waited longest, and returns who that is and what about.
fn Model.ask(edit self, delivery: Delivery, now: Moment) -> (Person, Trouble)? {
  (_, _, first) = try @pages
    .filter_map((person, page) => {
      open = try page.trouble
      is_due = open.outcome is none and open.texts < 3 and open.due <= now
      if is_due and not @is_covered(person) { (open.due, open.changed, Int(person)) } else { none }
    })
    .min()

  edit trouble = @pages[Person.all[first]].trouble else panic("she's due a question")
  trouble.due = now + 30s
  if delivery is :sent { trouble.texts += 1 }
  if delivery is not :failed {
    trouble.outcome = delivery
    trouble.told = (trouble.mistake, delivery)
  }

  (Person.all[first], trouble)
}

fn Model.versions(self, place: Place) -> List<Version> {
  place.team().filter_map(person => copy @pages.get(person)?.report)
}

fn Model.ruling_mistake(self, place: Place) -> Text? {
  (try @confirmed.get(place)).mistake_at(place)
}

fn Model.counted(self, place: Place) -> Version? {
  if @ruling_mistake(place) is not none { return none }
  if @ruled.has(place) { return @confirmed.get(place) }
  versions = @versions(place)
  if Set.of(versions).size == 1 { versions[0] } else { none }
}

fn Model.is_covered(self, person: Person) -> Bool {
  page = @pages.get(person) else return false
  trouble = page.trouble else return false
  place = person.post else return false
  counted = @counted(place) else return false
  if page.report is not none or not trouble.mistake.starts_with("Still missing") { return false }
  page.said.all(text => text is some(message) and counted.has(message))
}

type Status = accepted | incomplete | disputed | excluded | silent

fn Model.status(self, place: Place) -> Status {
  if @counted(place) is not none { return :accepted }
  if @ruling_mistake(place) is not none { return :disputed }
  if @ruled.has(place) { return :excluded }
  if not @versions(place).is_empty() { return :disputed }
  if place.team().any(person => @pages.has(person)) { :incomplete } else { :silent }
}

// A region's row, by heading.
fn Model.row(self, region: Str, now: Moment) -> Map<Text, Text> {
  places = Place.all.filter(place => region == "National" or place.region == region)
  counted = places.filter_map(place => @counted(place))
  missing = places.filter(place => @counted(place) is none)
  coverage = (F64(counted.size) / F64(places.size) * 1000.0).floor() / 10.0
  var row = Map<Text, Text>()
  row["as_of"] = time.format(now)
  row["region"] = region
  row["coverage"] = "{coverage.to_fixed(1)}%"
  row["stations"] = "{places.size}"
  for status in Status.all {
    row[status.name] = "{places.count(place => @status(place) == status)}"
  }

  row["voters"] = "{places.sum(place => place.registered)}"
  row["voters_missing"] = "{missing.sum(place => place.registered)}"
  row["ADO"] = "{counted.sum(version => version.ado)}"
  row["BOA"] = "{counted.sum(version => version.boa)}"
  row["rejected"] = "{counted.sum(version => version.rejected)}"
  row["ballots"] = "{counted.sum(version => version.total)}"
  row
}

const reports_due = Moment.epoch() + 30m + 2s

// An observer's row on the clerks' list, if she has one.
fn Model.call(self, person: Person, now: Moment) -> Map<Text, Text>? {
  place = try person.post
  page = copy @pages.get(person) else Page {}
  is_conflict = @ruling_mistake(place) is not none
    or @versions(place).any(version => @counted(place) != version)
  var row = Map<Text, Text>()
  row["reason"] = if is_conflict {
    "conflict"
  } else if @status(place) is :silent and now >= reports_due {
    "silent"
  } else if @is_covered(person) {
    trouble = try page.trouble
    if trouble.texts == 0 or now - trouble.since < 30m { return none }
    "unanswered"
  } else {
    try (try page.trouble).reason(now)
  }

  row["station"] = place.code
  row["region"] = place.region
  row["observer"] = person.name
  row["phone"] = person.dialed
  row["problem"] = match (@ruling_mistake(place), page.trouble) {
    (some(mistake), some(own)) => "The ruling fails: {mistake}; {own.mistake}"
    (some(mistake), none) => "The ruling fails: {mistake}"
    (none, _) => page.trouble?.mistake else ""
  }

  row["last_good_report"] = page.report?.text() else ""
  var others = List<Text>()
  for other in place.team() {
    if other != person and @pages.get(other)?.report is some(version) {
      others.push("{other.name}: {version.text()}")
    }
  }

  row["other_reports"] = others.join("; ")
  row["standing"] = @status(place).name
  row["held_by"] = ""
  row["tries"] = "0"
  row["note"] = ""
  row
}

fn Trouble.reason(self, now: Moment) -> Str? {
  if @outcome is some(:refused) { return "undeliverable" }
  if @outcome is none and @texts == 3 { return "not_texted" }
  if now - @since < 30m { return none }
  if @outcome is some(:sent) { "unanswered" } else { "not_texted" }
}

fn empty_tally() -> Tally {
  var stations = "station,region,registered\n", observers = "phone,name,station\n"
  for place in Place.all {
    stations.add("{place.code},{place.region},{place.registered}\n")
  }

  for person in Person.all {
    if person.post is some(place) {
      observers.add("{person.dialed},{person.name},{place.code}\n")
    }
  }

  roster = Election.read("code\nADO\nBOA\n", stations, observers)
  Tally(roster, Timing { part_wait: 3m, escalate_after: 30m, reports_due })
}

fn by_heading(file: Str) -> List<Map<Text, Text>> {
  rows = csv.rows(file, ',')
  rows[1..].map(row => Map.of_pairs(List.filled_by(row.size, at => (rows[0][at], row[at]))))
}

// The program and the model, which are told the same things.
type Evening {
  count: Tally,
  model: Model = Model {},
  now: Moment = Moment.epoch(),
  keys: Map<Text, (Person, Moment)> = Map(),
}

fn Evening.send(edit self, person: Person, message: Message, named: Place? = none) {
  place = named else person.post else :accra
  text = match message {
    :whole(figures) => "{place.code} {figures.whole()}"
    :top(figures) => "{place.code} 1/2 {figures.top()}"
    :bottom(figures) => "{place.code} 2/2 {figures.bottom()}"
  }

  @now += 1s
  _ = @count.apply(:text(Sms { from: person.phone, sent: @now, text }), @now)
  post = person.post else return
  @model.pages.get_or_insert(person, Page {}).hear(post, place, message, @now)
}

fn Evening.rule(edit self, place: Place, figures: Figures?) {
  verdict: Verdict = if figures is some(given) { :confirm(given.whole()) } else { :exclude }
  @now += 1s
  _ = @count.apply(
    :ruling(Ruling { station: place.code, verdict, clerk: "Efua", made: @now }),
    @now,
  )
  @model.rule(place, figures.map(given => joined(given, given)))
}

fn Evening.ask(edit self, delivery: Delivery) {
  found = @count.next_question(@now)
  (person, trouble) = @model.ask(delivery, @now) else {
    expect found is none
    return
  }

  question = found else panic("{person.name} is due a question")
  expect question.to == "+233{person.dialed[1..].replace(" ", "")}"
  expect person.post is some(place)
    and question.text.starts_with("{place.code}: {trouble.mistake}. ")

  // A question keeps its key from one attempt to the next, and shares it with no other.
  asked = (person, trouble.changed)
  expect @keys.all((key, other) => (key == question.key) == (other == asked))
  @keys[question.key] = asked

  _ = @count.apply(
    :attempt_end(AttemptEnd { to: question.to, question: question.id, delivery }),
    @now,
  )
}

fn Evening.compare(self) {
  expect by_heading(snapshot.render(@count, @now))
    == ["Greater Accra", "Ashanti", "National"].map(region => @model.row(region, @now))

  for at in [@now, @now + 30m - 1s, @now + 30m] {
    expect by_heading(calls.render(@count, Book(), at))
      == Place.all.flat_map(place => place.team()).filter_map(person => @model.call(person, at))
  }
}

table Lull    | length: Duration {
  brief       | 29s
  retry       | 30s
  nearly_part | 179s
  part        | 3m
  long        | 20m
}

type Step =
  | report(Person, Figures, in_parts: Bool)
  | report_again(Person, Figures, leftover: Figures)
  | lose_part(Person, colleague: Person, Figures, is_top_lost: Bool)
  | start_again(Figures, first_try: Message, Delivery?, is_top_lost: Bool)
  | report_on(Place, Person, Figures)
  | exchange(Person, List<(Message, Lull?, Delivery?)>)
  | confirm(Place, Figures)
  | exclude(Place)
  | ask(Lull?, Delivery)

fn Evening.play(edit self, step: Step) {
  match step {
    :report(person, figures, false) => @send(person, :whole(figures))
    :report(person, figures, true) => {
      @send(person, :top(figures))
      @send(person, :bottom(figures))
    }
    :report_again(person, figures, leftover) => {
      @send(person, :bottom(leftover))
      @send(person, :top(figures))
      @send(person, :bottom(figures))
    }
    :lose_part(person, colleague, figures, is_top_lost) => {
      @send(person, if is_top_lost { :bottom(figures) } else { :top(figures) })
      @send(colleague, :whole(figures))
    }
    :start_again(figures, first_try, delivery, is_top_lost) => {
      @send(:ama, first_try)
      @now += 3m
      if delivery is some(outcome) { @ask(outcome) }
      @play(:lose_part(:ama, :kofi, figures, is_top_lost))
    }
    :report_on(place, person, figures) => @send(person, :whole(figures), place)
    :exchange(person, turns) => for (message, lull, delivery) in turns {
      @send(person, message)
      @now += lull?.length else 0s
      if delivery is some(outcome) { @ask(outcome) }
      @compare()
    }
    :confirm(place, figures) => @rule(place, figures)
    :exclude(place) => @rule(place, none)
    :ask(lull, delivery) => {
      @now += lull?.length else 0s
      @ask(delivery)
    }
  }
}

test "the totals and the calls match the model after every step" (steps: List<Step>) {
  var evening = Evening { count: empty_tally() }
  for step in steps {
    evening.play(step)
    evening.compare()
  }
}

test "any row shows the clerk each good report that her ruling would settle" (steps: List<Step>) {
  var evening = Evening { count: empty_tally() }
  for step in steps {
    evening.play(step)
    for row in by_heading(calls.render(evening.count, Book(), evening.now + 30m)) {
      place = Place.all.first_where(known => known.code == row["station"]) else panic("no station")
      shown = row.values().join(",")
      for version in evening.model.versions(place) { expect shown.contains(version.text()) }
    }
  }
}
