// Checks a clerk's ruling. Its figures have to pass the same checks as an observer's.
import ./election { Election }
import ./events { Ruling }
import ./report { Position, Problem }
import ./sheet { Sheet }
import ./standing { Decision }

pub data BadRuling { reason: Text }

// Returns the station that the ruling is about, and what it decides. Fails if there's no such
// station.
pub fn interpret(ruling: Ruling, roster: Election) -> (Size, Decision) {
  claim succeeds == (roster.find_station(ruling.station) is not none)
  claim if succeeds { roster.find_station(ruling.station) == result.0 }
  claim if succeeds { (result.1 is :exclude) == (ruling.verdict is :exclude) }

  // A clerk's sheet has just the figures that were typed, and is checked against that station.
  claim if succeeds and result.1 is :confirm(sheet) { confirms(ruling, sheet, roster, result.0) }

  // Figures that pass the checks are never taken to fail.
  claim if succeeds
      and ruling.verdict is :confirm(typed)
      and report.read_figures(report.words_of(typed), roster.labels()) is :figures(found)
      and report.assemble(
        found,
        roster.candidates,
        roster.stations[result.0].registered,
      ) returns _ {
    result.1 is :confirm(_)
  }

  station = roster.find_station(ruling.station)
    else fail BadRuling { reason: "There's no station {ruling.station}" }
  match ruling.verdict {
    :exclude => (station, :exclude)
    :confirm(figures) => {
      confirmed = read_sheet(figures, roster, station) catch problem {
        return (station, :failing(problem))
      }

      (station, :confirm(confirmed))
    }
  }
}

pub spec fn confirms(ruling: Ruling, sheet: Sheet, roster: Election, station: Int) -> Bool {
  require 0 <= station < roster.stations.size

  ruling.verdict is :confirm(typed)
    and report.read_figures(report.words_of(typed), roster.labels()) is :figures(found)
    and report.assemble(found, roster.candidates, roster.stations[station].registered) returns made
    and made == sheet
}

fn read_sheet(text: Str, roster: Election, station: Size) -> Sheet {
  match report.read_figures(report.words_of(text), roster.labels()) {
    :typo(typo) => fail Problem.unreadable(Position {}, typo)
    :figures(found) =>
      report.assemble(found, roster.candidates, roster.stations[station].registered)
  }
}
