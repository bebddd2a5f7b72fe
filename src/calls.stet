// Lists the observers that the telephone clerks should call, and reads that list back for `take`.
import csv
import ./election { Election }
import ./holds { Book, Listed }
import ./report
import ./sheet { Sheet }
import ./tally { Tally }
import ./wording

type Reason = conflict | unanswered | not_texted | undeliverable | silent

data Call { observer: Size, reason: Reason }

data GoodReport { sender: Size, sheet: Sheet }

// These come from the tally, and the rest of a row from the clerks' book.
const call_headings: List<Text> = [
  "station", "region", "observer", "phone", "reason", "problem", "last_good_report",
  "other_reports", "standing",
]

const book_headings: List<Text> = ["held_by", "tries", "note"]

// Returns a CSV file with a row for each call. Those about one station are next to each other.
pub fn render(count: Tally, book: Book, now: Moment) -> Text {
  var out = start_file()
  for call in list(count, now) {
    contact = count.contacts[call.observer]
    observer = count.election.observers[call.observer]
    station = count.election.stations[observer.station]
    cells: List<Text> = [
      station.code,
      count.election.regions[station.region],
      observer.name,
      observer.phone.for_dialing(),
      call.reason.name,
      problems(count, call.observer).join("; "),
      contact.thread.sheet().map(sheet => report.text_of(sheet, count.election.candidates)) else "",
      other_reports(count, call.observer).map(other => signed_text(count, other)).join("; "),
      count.standing_of(observer.station).word(),
    ]
    out.write_row(cells + book_cells(book, station.code, now))
  }

  out.take_text()
}

// Returns each station in a file that `render` made, in its order.
pub fn stations_in(file: Str, roster: Election) -> List<Listed> {
  var found = List<Listed>(), reader = csv.named_reader(file, ',')
  while reader.next() {
    code = cell(reader, "station")
    if found.last()?.code == code { continue }

    // The roster may have lost it since the worker started, but it's still listed.
    registered = roster.find_station(code).map(at => roster.stations[at].registered) else 0
    is_accepted_or_excluded = cell(reader, "standing") is "accepted" | "excluded"
    found.push(Listed { code, region: cell(reader, "region"), is_accepted_or_excluded, registered })
  }

  found
}

// Returns the heading and one station's rows from such a file, with fresh cells from the book.
pub fn excerpt(file: Str, code: Str, from_book: [Text]) -> Text {
  var out = start_file(), reader = csv.named_reader(file, ',')
  while reader.next() {
    if cell(reader, "station") != code { continue }
    out.write_row(call_headings.map(heading => cell(reader, heading)) + from_book)
  }

  out.take_text()
}

// An earlier version's file has no `standing`.
fn cell(reader: csv.Reader, heading: Str) -> Text {
  csv.unescape_formula(reader.get(heading) else "")
}

fn start_file() -> csv.Writer {
  var out = csv.Writer.for_people(',', line_ending: :lf)
  out.write_row(call_headings + book_headings)
  out
}

pub fn book_cells(book: Book, code: Str, now: Moment) -> List<Text> {
  [book.holder(code, now) else "", "{book.tries(code)}", book.note(code)]
}

fn problems(count: Tally, observer: Size) -> List<Text> {
  var found = List<Text>()
  if count.ruling_mistake(count.election.observers[observer].station) is some(mistake) {
    found.push("The ruling fails: {wording.describe(mistake)}")
  }

  if count.contacts[observer].query is some(open) {
    found.push(wording.describe(open.current.problem))
  }

  found
}

// A ruling settles every report at the station, so the clerk has to see them all.
fn other_reports(count: Tally, observer: Size) -> List<GoodReport> {
  claim every at, other in count.election.observers {
    every sheet: Sheet {
      result.has(GoodReport { sender: at, sheet })
        == (at != observer
          and other.station == count.election.observers[observer].station
          and count.contacts[at].thread.sheet() == sheet)
    }
  }

  count.teams[count.election.observers[observer].station]
    .filter(sender => sender != observer)
    .filter_map(sender => GoodReport { sender, sheet: try count.contacts[sender].thread.sheet() })
}

fn signed_text(count: Tally, good: GoodReport) -> Text {
  name = count.election.observers[good.sender].name
  "{name}: {report.text_of(good.sheet, count.election.candidates)}"
}

fn list(count: Tally, now: Moment) -> List<Call> {
  claim every at in 0..count.contacts.size {
    if is_owed_a_call(count, at, now) { result.any(call => call.observer == at) }
  }

  // Nobody is called for nothing.
  claim every call in result { has_cause(count, call, now) }

  var calls = List<Call>()
  for station, team in count.teams {
    invariant every call in calls { has_cause(count, call, now) }

    // Everyone who's owed a call at an earlier station has one.
    invariant every at, observer in count.election.observers {
      if observer.station < station and is_owed_a_call(count, at, now) {
        calls.any(call => call.observer == at)
      }
    }

    for_everyone = station_reason(count, station, now)
    for done, observer in team {
      invariant every call in calls { has_cause(count, call, now) }
      invariant every at, other in count.election.observers {
        if (other.station < station or team[..done].has(at)) and is_owed_a_call(count, at, now) {
          calls.any(call => call.observer == at)
        }
      }

      prove count.election.observers[observer].station == station
      reason = for_everyone else own_reason(count, observer, now) else continue
      calls.push(Call { observer, reason })
    }
  }

  calls
}

// Whether her station has a conflict or should have reported by now, or her problem couldn't be
// delivered or isn't known to be recent. One that's covered counts only if she has been asked.
spec fn is_owed_a_call(count: Tally, observer: Int, now: Moment) -> Bool {
  require 0 <= observer < count.contacts.size

  station = count.election.observers[observer].station
  if count.is_contested(station) or is_silent_too_long(count, station, now) { return true }
  open = count.contacts[observer].query else return false
  is_recent = open.opened <= now < open.opened + count.timing.escalate_after
  if count.has_cover(observer) {
    open.asked is not :no and not is_recent
  } else {
    open.current.status is :refused or not is_recent
  }
}

spec fn is_silent_too_long(count: Tally, station: Size, now: Moment) -> Bool {
  count.is_silent(station) and count.timing.reports_due is some(due) and due <= now
}

spec fn has_cause(count: Tally, call: Call, now: Moment) -> Bool {
  observer = count.election.observers.get(call.observer) else return false
  if count.is_contested(observer.station) { return call.reason is :conflict }
  if is_silent_too_long(count, observer.station, now) { return call.reason is :silent }
  call.reason is not :conflict | :silent
    and count.contacts[call.observer].thread.problem() is not none
    and if count.has_cover(call.observer) {
      call.reason is :unanswered
        and count.contacts[call.observer].query?.asked is some(:unless_attempt_fails | :yes)
    }
}

// Why all of the station's observers need a call, if they do.
fn station_reason(count: Tally, station: Size, now: Moment) -> Reason? {
  if count.has_conflict(station) { return :conflict }
  is_due = count.timing.reports_due is some(due) and now >= due
  if is_due and count.standing_of(station) is :silent { :silent } else { none }
}

// Why her own problem needs a clerk, if it does.
fn own_reason(count: Tally, observer: Size, now: Moment) -> Reason? {
  // A question that goes unanswered always reaches the clerks, whatever she or others have sent.
  claim if count.contacts[observer].query is some(open)
      and open.asked is not :no
      and now >= open.opened + count.timing.escalate_after {
    result is not none
  }

  open = try count.contacts[observer].query
  if count.is_covered(observer) {
    return if open.was_asked() and open.is_overdue(now, count.timing) { :unanswered } else { none }
  }

  if not open.needs_clerk(now, count.timing) { return none }
  match open.current.status {
    :waiting => :not_texted
    :sent => :unanswered
    :refused => :undeliverable
  }
}
