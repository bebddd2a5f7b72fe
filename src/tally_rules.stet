// What holds in every tally, whatever has happened to it. Only proofs use this.
part of tally

import ./report { Figure }
import ./thread { Slot }

// If an observer's latest texts are all the parts of a report, in order, then their figures alone
// are checked, against her own station's register.
pub proof fn full_report_decides(count: Tally, observer: Size, parts: [Slot], figures: [Figure]) {
  require observer < count.contacts.size
  require count.contacts[observer].thread.ends_with(parts), thread.amount_to(parts, figures)

  spec contact = count.contacts[observer]
  spec station = count.election.stations[count.election.observers[observer].station]
  claim if report.assemble(figures, count.election.candidates, station.registered) returns sheet {
    contact.thread.sheet() == sheet and contact.query is none
  }

  claim if report.assemble(figures, count.election.candidates, station.registered) fails problem {
    contact.query?.problem == problem
  }

  thread.full_report_stands_alone(
    contact.thread,
    parts,
    figures,
    form_for(count.election, observer),
  )
}

spec fn form_for(election: Election, observer: Int) -> Form {
  require 0 <= observer < election.observers.size

  station = election.stations[election.observers[observer].station]
  Form { candidates: election.candidates, registered: station.registered }
}
