// Lists the observers that the telephone clerks should call.
import csv
import ./query { Query }
import ./report
import ./tally { Tally }
import ./wording

type Reason = conflict | unanswered | not_texted | undeliverable

// Returns a CSV file with a row for each call. Those about one station are next to each other.
pub fn render(count: Tally, now: Moment) -> Text {
  var out = csv.Writer.for_people(',', line_ending: :lf)
  out.write_row(["station", "region", "observer", "phone", "reason", "problem", "last_good_report"])
  for at, station in count.election.stations {
    has_conflict = count.has_conflict(at)
    for member in count.teams[at] {
      contact = count.contacts[member]
      reason = reason_to_call(has_conflict, contact.query, now, count.timing) else continue
      observer = count.election.observers[member]
      out.write_row([
        station.code,
        count.election.regions[station.region],
        observer.name,
        observer.phone.for_dialing(),
        reason.name,
        contact.query.map(open => wording.describe(open.problem)) else "",
        contact.thread.sheet().map(sheet => report.text_of(sheet, count.election.candidates))
          else "",
      ])
    }
  }

  out.take_text()
}

fn reason_to_call(
  has_conflict: Bool,
  chased: Query?,
  now: Moment,
  timing: query.Timing,
) -> Reason? {
  claim if has_conflict { result is not none }
  claim if chased is some(open) and now >= open.opened + timing.escalate_after {
    result is not none
  }

  claim if not has_conflict and chased is none { result is none }

  if has_conflict { return :conflict }
  pending = try chased
  if not pending.needs_clerk(now, timing) { return none }
  match pending.delivery {
    :waiting => :not_texted
    :sent => :unanswered
    :refused => :undeliverable
  }
}
