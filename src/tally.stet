// The state of the count. It uses no ports: events and the time are passed in.
import crc
import ./arrivals { Arrivals }
import ./election { Election }
import ./events { AttemptEnd, Event, Ruling, Sms }
import ./phone { Phone }
import ./precedence { Docket }
import ./query { Query, Timing }
import ./report { Problem }
import ./rulings
import ./sheet { Sheet }
import ./standing { Standing }
import ./thread { Dated, Form, Thread }
import ./wording

part tally_rules

pub data Contact { thread: Thread, query: Query? = none }

pub type Tally {
  pub readonly election: Election,
  pub readonly timing: Timing,
  // One for each of the election's observers.
  pub readonly contacts: List<Contact>,
  // The observers at each of the election's stations.
  pub readonly teams: List<List<Size>>,
  // How many of the journal's batches have been begun.
  pub readonly batches: Size = 0,
  docket: Docket = Docket(),
  arrivals: Arrivals = Arrivals(),
  // What the gateway asked for after the latest attempt.
  pause: Pause? = none,
}
  claim @contacts.size == @election.observers.size and @teams.size == @election.stations.size

  // Each observer's texts have been read in order, against her own station's form.
  claim every at, contact in @contacts { contact.thread.is_read_in_order(form_for(@election, at)) }

  // Every problem is being chased, and nothing else is.
  claim every contact in @contacts { contact.query?.current.problem == contact.thread.problem() }

  // A station's team is all of its observers, each once, and nobody else.
  claim every team in @teams {
    every at in 1..team.size { team[at - 1] < team[at] }
  }

  claim every at, observer in @election.observers { @teams[observer.station].has(at) }
  claim every station, team in @teams {
    every member in team {
      member < @contacts.size and @election.observers[member].station == station
    }
  }

  // A clerk's figures fit their station's form too.
  claim every station, ruled in @docket.in_force {
    station < @election.stations.size
      and if ruled.decision is :confirm(sheet) { thread.fits(sheet, form_at(@election, station)) }
  }

  claim every method {
    identical(@election, old @election) and @timing == old @timing
  }

data Pause { began: Moment, length: Duration }

// A bad ruling is ignored, but a failing one is in force.
pub type Outcome =
  | applied
  | duplicate
  | unknown_phone
  | bad_ruling(reason: Text)
  | failing_ruling(Problem)

// `key` is the same for every attempt at this question, even after a restart.
pub data Question { id: Size, key: Text, to: Text, text: Text }

// A reply made of only these words isn't a report, and needs no answer.
const courtesies: List<Text> = ["OK", "OKAY", "NOTED", "THANKS", "THANK", "YOU", "MEDAASE"]

pub fn Tally.new(take election: Election, timing: Timing) -> Tally {
  claim identical(result.election, election) and result.timing == timing
  claim result.arrivals.is_empty() and result.docket.in_force.is_empty()
  claim every contact in result.contacts { contact.thread.texts().is_empty() }

  var teams = List.filled(election.stations.size, List<Size>())
  for at, observer in election.observers {
    invariant every station, team in teams {
      every member in team {
        member < at and election.observers[member].station == station
      }
    }

    teams[observer.station].push(at)
  }

  contacts = List.filled(election.observers.size, Contact { thread: Thread() })
  Tally { election, timing, contacts, teams }
}

// The events that are applied next are in a new batch of the journal.
pub fn Tally.begin_batch(edit self) { @batches += 1 }

pub fn Tally.apply(edit self, event: Event, now: Moment) -> Outcome {
  // A text or a ruling is applied the first time, and never again.
  spec is_repeat = (old @arrivals).has_exactly(event)
  spec is_respelled = event is :text(sms) and (old @arrivals).has_any_spelling(sms)
  spec is_new = not is_repeat and not is_respelled
  claim if event is :text(_) | :ruling(_) and is_repeat { identical(self, old self) }
  claim if is_respelled { identical(self, Tally { ..old self, arrivals: @arrivals }) }

  // Each is remembered, and nothing else is taken to have come.
  claim every other: Sms {
    @arrivals.has_any_spelling(other)
      == ((old @arrivals).has_any_spelling(other)
        or (is_new
          and event is :text(sms)
          and Phone.read(sms.from) is some(number)
          and (Phone.read(other.from), other.sent, other.text) == (number, sms.sent, sms.text)))
  }

  claim every other: Sms {
    if Phone.read(other.from) returns _ {
      @arrivals.has_exactly(:text(other))
        == ((old @arrivals).has_exactly(:text(other)) or event == :text(other))
    }
  }

  claim every other: Ruling {
    @arrivals.has_exactly(:ruling(other))
      == ((old @arrivals).has_exactly(:ruling(other)) or event == :ruling(other))
  }

  claim if is_new and event is :text(sms) { @has_received(old self, sms, now) }
  claim if is_new and event is :ruling(ruling) { @has_obeyed(old self, ruling, now) }
  claim if event is :attempt_start(_) | :attempt_end(_) { @counts_the_same_as(old self) }
  claim @keeps_deadlines(old self, now)

  // Whatever its figures are, a ruling on a known station is in force unless a later one stands.
  // Then those figures count there, or nothing does.
  claim if is_new
      and event is :ruling(ruling)
      and @election.find_station(ruling.station) is some(station)
      and not (old @docket).outranks(ruling, station, now) {
    @docket.in_force.get(station)?.made == ruling.made
      and if @standing_of(station) returns found and found is :accepted(sheet) {
        rulings.confirms(ruling, sheet, @election, station)
      }
  }

  match event {
    :text(sms) => if @arrivals.add_text(sms) { @receive(sms, now) } else { :duplicate }
    :ruling(ruling) => if @arrivals.add_ruling(ruling) { @rule(ruling, now) } else { :duplicate }
    :attempt_start(attempt) => @start_attempt(attempt.to)
    :attempt_end(attempt) => @end_attempt(attempt, now)
  }
}

pub fn Tally.standing_of(self, station: Size) -> Standing {
  claim if @docket.in_force.get(station)?.decision is some(:confirm(sheet)) {
    result == :accepted(sheet)
  }

  claim (result is :excluded) == (@docket.in_force.get(station)?.decision is some(:exclude))
  claim if @docket.in_force.get(station)?.decision is some(:failing(_)) { result is :disputed }
  claim (result is :silent) == @is_silent(station)

  // No observer's report counts once a clerk has ruled.
  claim if @docket.in_force.get(station) is some(ruled) and result is :accepted(sheet) {
    ruled.decision == :confirm(sheet)
  }

  // Without a ruling, a version counts exactly when it's the only one that its observers report.
  claim if not @docket.in_force.has(station) {
    every sheet: Sheet {
      (result == :accepted(sheet))
        == (@has_report(station, sheet) and not @has_other_report(station, sheet))
    }
  }

  has_texts = @teams[station].any(observer => not @contacts[observer].thread.is_empty())
  standing.decide(@docket.in_force.get(station)?.decision, @sheets_of(station), has_texts)
}

pub fn Tally.standings(self) -> List<Standing> {
  claim result.size == @election.stations.size
  claim every station, found in result { found == @standing_of(station) }

  List.filled_by(@election.stations.size, station => @standing_of(station))
}

pub fn Tally.has_conflict(self, station: Size) -> Bool {
  claim result == @is_contested(station)

  standing.has_conflict(@docket.in_force.get(station)?.decision, @sheets_of(station))
}

// What's wrong with the figures of the station's ruling, if anything.
pub fn Tally.ruling_mistake(self, station: Size) -> Problem? {
  if @docket.in_force.get(station)?.decision is some(:failing(mistake)) { mistake } else { none }
}

// Whether her problem is only that parts are missing, at a station that already counts on figures
// that all her texts agree with. It's worked out afresh each time, so her deadlines run on.
pub fn Tally.is_covered(self, observer: Size) -> Bool {
  claim result == @has_cover(observer)

  contact = @contacts[observer]
  contact.query?.current.problem is some(:missing_parts(_, _))
    and contact.thread.sheet() is none
    and @standing_of(@election.observers[observer].station) is :accepted(counted)
    and contact.thread.agrees_with(counted, @election.candidates)
}

// Returns the question that has been due for longest, of those whose problems aren't covered.
pub fn Tally.next_question(self, now: Moment) -> Question? {
  // Only someone who's owed a question gets one, and there's one whenever anybody is owed it.
  claim if result is some(question) {
    any at, observer in @election.observers {
      question.to == observer.phone.number and @is_owed_a_question(at, now)
    }
  }

  claim if result is none {
    every at in 0..@contacts.size { not @is_owed_a_question(at, now) }
  }

  var oldest: (Size, Query)? = none
  for at, contact in @contacts {
    invariant if oldest is some((chosen, _)) {
      chosen < at and @is_owed_a_question(chosen, now)
    } else {
      every earlier in 0..at { not @is_owed_a_question(earlier, now) }
    }

    open = contact.query else continue
    if oldest is some((_, best)) and best.place_in_line() <= open.place_in_line() { continue }
    if open.is_due(now) and not @is_covered(at) { oldest = (at, open) }
  }

  (at, due) = try oldest
  observer = @election.observers[at]
  to = observer.phone.number
  text = wording.question(@election.stations[observer.station].code, due.current.problem)

  // One ruling can raise a question for each of a station's observers, with the same id. And under
  // a corrected roster, the same id can stand for other words.
  key = "{due.opened.ms()}-{due.current.id}-{to.trim_prefix("+")}-{crc.crc32(0, text)}"
  Question { id: due.current.id, key, to, text }
}

// How much longer the gateway wants to be left alone. A clock that's set back can't add to it.
pub fn Tally.pause_left(self, now: Moment) -> Duration {
  pause = @pause else return 0s
  max(pause.length - max(now - pause.began, 0s), 0s)
}

fn Tally.sheets_of(self, station: Size) -> List<Sheet> {
  claim every sheet: Sheet { result.has(sheet) == @has_report(station, sheet) }

  @teams[station].filter_map(observer => @contacts[observer].thread.sheet())
}

fn Tally.receive(edit self, sms: Sms, now: Moment) -> Outcome {
  observer = @election.find_observer(sms.from) else return :unknown_phone
  if is_courtesy(sms.text) { return :applied }

  station = @election.observers[observer].station
  reading = report.read_text(sms.text, @election.stations[station].code, @election.labels())
  form = station_form(@election, station)

  sent = @contacts[observer].thread.date_for(sms.sent, now)
  @contacts[observer].thread.add(Dated { sent, received: now, batch: @batches, reading }, form)
  @contacts[observer].follow_up(@arrivals.question_id, now, @timing)
  :applied
}

fn Tally.rule(edit self, ruling: Ruling, now: Moment) -> Outcome {
  claim @has_obeyed(old self, ruling, now) and @keeps_deadlines(old self, now)

  (station, decision) = rulings.interpret(ruling, @election) catch e {
    return :bad_ruling(e.reason)
  }

  stands = @docket.would_stand(ruling, station, now)
  @docket.note_stamp(ruling, station, @batches)
  if not stands { return :bad_ruling("A later ruling stands") }
  @docket.put_in_force(ruling, station, decision)

  cutoff = precedence.cutoff_of(ruling)
  form = station_form(@election, station)
  for done, observer in @teams[station] {
    invariant @keeps_deadlines(old self, now)
    invariant every at, contact in @contacts {
      if @teams[station][..done].has(at) {
        contact.thread.texts()
          == (old @contacts)[at].thread.texts().filter(text => text.is_after(cutoff))
      } else {
        contact == (old @contacts)[at]
      }
    }

    @contacts[observer].thread.forget_until(cutoff, form)
    @contacts[observer].follow_up(@arrivals.question_id, now, @timing)
  }

  if decision is :failing(mistake) { :failing_ruling(mistake) } else { :applied }
}

fn station_form(election: Election, station: Size) -> Form {
  Form { candidates: election.candidates, registered: election.stations[station].registered }
}

fn is_courtesy(text: Str) -> Bool {
  words = report.words_of(text.replace(".", " ").replace("!", " "))
  not words.is_empty() and words.all(word => courtesies.has(word))
}

fn Contact.follow_up(edit self, question_id: Size, now: Moment, timing: Timing) {
  // Every problem is being chased, and nothing else is.
  claim @query?.current.problem == @thread.problem()

  // Its deadline runs from when the trouble began.
  claim if @query is some(open) { open.opened == ((old @query)?.opened else now) }
  claim if @query is some(open) { open.asked == ((old @query)?.asked else :no) }

  problem = @thread.problem() else {
    @query = none
    return
  }

  if edit @query is some(open) {
    open.update(question_id, problem, now, timing)
  } else {
    @query = Query(question_id, problem, now, timing)
  }
}

fn Tally.start_attempt(edit self, to: Str) -> Outcome {
  observer = @election.find_observer(to) else return :unknown_phone
  if edit @contacts[observer].query is some(open) { open.start_attempt() }
  :applied
}

fn Tally.end_attempt(edit self, attempt: AttemptEnd, now: Moment) -> Outcome {
  @pause = Pause { began: now, length: attempt.pause }
  observer = @election.find_observer(attempt.to) else return :unknown_phone
  code = @election.stations[@election.observers[observer].station].code
  if edit @contacts[observer].query is some(open) {
    open.end_attempt(attempt, wording.question(code, open.current.problem), now)
  }

  :applied
}
