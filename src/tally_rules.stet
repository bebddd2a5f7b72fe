// What holds in every tally, whatever has happened to it. Only proofs use this.
part of tally

import ./precedence { Ruled }
import ./report { Figure }
import ./thread { Slot }

// If an observer's latest texts are all the parts of a report, in order, then their figures alone
// are checked, against her own station's register.
pub proof fn full_report_decides(count: Tally, observer: Size, parts: [Slot], figures: [Figure]) {
  require observer < count.contacts.size
  require count.contacts[observer].thread.ends_with(parts), thread.amount_to(parts, figures)

  spec contact = count.contacts[observer]
  spec station = count.election.stations[count.election.observers[observer].station]
  claim if report.assemble(figures, count.election.candidates, station.registered) returns sheet {
    contact.thread.sheet() == sheet and contact.query is none
  }

  claim if report.assemble(figures, count.election.candidates, station.registered) fails problem {
    contact.query?.current.problem == problem
  }

  thread.full_report_stands_alone(
    contact.thread,
    parts,
    figures,
    form_for(count.election, observer),
  )
}

// The version that counts has a figure for each candidate, and no more ballots than voters. Unless
// it's a clerk's, each of its figures is in a text from one of that station's own observers.
pub proof fn counted_is_as_typed(count: Tally, station: Size, sheet: Sheet, figure: Figure) {
  require station < count.election.stations.size
  require count.standing_of(station) == :accepted(sheet)

  claim thread.fits(sheet, form_at(count.election, station))
  claim if not count.docket.in_force.has(station)
      and report.shows(sheet, figure, count.election.candidates) {
    any at, observer in count.election.observers {
      observer.station == station
        and any text in count.contacts[at].thread.texts() { thread.gives(text.reading, figure) }
    }
  }

  if count.teams[station].first_where(at => count.contacts[at].thread.sheet() == sheet)
      is some(sender) {
    thread.report_is_as_typed(
      count.contacts[sender].thread,
      figure,
      form_for(count.election, sender),
    )
  }
}

// Whether its ruling fails, or one of its observers' reports differs from the ruling or, with none,
// from another's.
pub spec fn Tally.is_contested(self, station: Size) -> Bool {
  match @docket.in_force.get(station)?.decision {
    some(:failing(_)) => true
    some(:confirm(confirmed)) => @has_other_report(station, confirmed)
    decision => any at, observer in @election.observers {
      observer.station == station
        and @contacts[at].thread.sheet() is some(sheet)
        and (decision is some(:exclude) or @has_other_report(station, sheet))
    }
  }
}

// Whether no clerk has ruled on it, and none of its observers has sent a text.
pub spec fn Tally.is_silent(self, station: Size) -> Bool {
  not @docket.in_force.has(station) and every at, observer in @election.observers {
    if observer.station == station { @contacts[at].thread.is_empty() }
  }
}

// Whether parts are missing, she has no good report, and her texts say nothing but what her station
// counts.
pub spec fn Tally.has_cover(self, observer: Int) -> Bool {
  require 0 <= observer < @contacts.size

  texts = @contacts[observer].thread
  texts.problem() is some(:missing_parts(_, _))
    and texts.sheet() is none
    and @standing_of(@election.observers[observer].station) is :accepted(counted)
    and texts.says_only(counted, @election.candidates)
}

spec fn Tally.is_owed_a_question(self, observer: Int, now: Moment) -> Bool {
  require 0 <= observer < @contacts.size

  @contacts[observer].query is some(open) and open.is_due(now) and not @has_cover(observer)
}

// These two go by the roster, and not by the tally's teams.
spec fn Tally.has_report(self, station: Int, sheet: Sheet) -> Bool {
  any at, observer in @election.observers {
    observer.station == station and @contacts[at].thread.sheet() == sheet
  }
}

spec fn Tally.has_other_report(self, station: Int, sheet: Sheet) -> Bool {
  any at, observer in @election.observers {
    observer.station == station and @contacts[at].thread.sheet() is some(other) and other != sheet
  }
}

// A text goes to its sender's thread, read as a report on her station, and changes nothing else.
// Its own date decides its place there, unless that's more than 10 minutes ahead.
spec fn Tally.has_received(self, before: Tally, sms: Sms, now: Moment) -> Bool {
  identical(@docket.in_force, before.docket.in_force)
    and before.contacts.size == @contacts.size
    and every at, observer in @election.observers {
      if Phone.read(sms.from) == observer.phone and not is_courtesy(sms.text) {
        code = @election.stations[observer.station].code
        reading = report.read_text(sms.text, code, @election.labels())
        is_trusted = sms.sent <= now + 10m
        sent = if is_trusted {
          sms.sent
        } else {
          before.contacts[at].thread.date_for(sms.sent, now)
        }

        text = Dated { sent, received: now, batch: before.batches, reading }
        @contacts[at].thread.texts() == thread.with_text(before.contacts[at].thread.texts(), text)
      } else {
        @contacts[at] == before.contacts[at]
      }
    }
}

spec fn came_after(text: Dated, ruling: Ruling) -> Bool {
  if ruling.stamp is some(stamp) { text.batch > stamp.batches } else { text.received > ruling.made }
}

// A ruling on a known station decides it, and settles just the texts about it that were already in.
// One that's outranked changes nothing.
spec fn Tally.has_obeyed(self, before: Tally, ruling: Ruling, now: Moment) -> Bool {
  (station, decision) = rulings.interpret(ruling, @election) catch _ {
    return @counts_the_same_as(before)
  }

  if before.docket.outranks(ruling, station, now) { return @counts_the_same_as(before) }

  ruled = Ruled { decision, made: ruling.made, is_stamped: ruling.stamp is not none }
  is_decided = every other: Size {
    @docket.in_force.get(other)
      == if other == station { ruled } else { before.docket.in_force.get(other) }
  }

  is_decided
    and before.contacts.size == @contacts.size
    and every at, observer in @election.observers {
      if observer.station == station {
        @contacts[at].thread.texts()
          == before.contacts[at].thread.texts().filter(text => came_after(text, ruling))
      } else {
        @contacts[at] == before.contacts[at]
      }
    }
}

spec fn Tally.counts_the_same_as(self, before: Tally) -> Bool {
  identical(@docket.in_force, before.docket.in_force)
    and before.contacts.size == @contacts.size
    and every at, contact in @contacts { contact.thread == before.contacts[at].thread }
}

// A deadline runs from the event that began the trouble. While that lasts, no later one moves it,
// or undoes that she was asked.
spec fn Tally.keeps_deadlines(self, before: Tally, now: Moment) -> Bool {
  before.contacts.size == @contacts.size and every at, contact in @contacts {
    if contact.query is some(open) {
      open.opened == (before.contacts[at].query?.opened else now)
        and if before.contacts[at].query?.asked is some(:yes) { open.asked is :yes }
    }
  }
}

spec fn form_for(election: Election, observer: Int) -> Form {
  require 0 <= observer < election.observers.size

  form_at(election, election.observers[observer].station)
}

spec fn form_at(election: Election, station: Int) -> Form {
  require 0 <= station < election.stations.size

  Form { candidates: election.candidates, registered: election.stations[station].registered }
}
