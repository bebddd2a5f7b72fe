// What each count in a snapshot means. Only proofs use this.
part of snapshot

// Counts each station on the roster once: those in one region, or with none, all of them.
spec fn total_of(measure: Measure, region: Int?, roster: Election, standings: [Standing]) -> Int {
  require standings.size == roster.stations.size

  range_list(0, standings.size).sum(at => {
    station = roster.stations[at]
    if region is none or region == station.region {
      due(measure, standings[at], station.registered)
    } else {
      0
    }
  })
}

spec fn totals_of(
  measured: [(Text, Measure)],
  region: Int?,
  roster: Election,
  standings: [Standing],
) -> [Int] {
  require standings.size == roster.stations.size

  measured.map(((_, measure)) => total_of(measure, region, roster, standings))
}

// What one station adds. Only an accepted one adds votes, and all of them are from its one sheet.
spec fn due(measure: Measure, standing: Standing, registered: Int) -> Int {
  match (standing, measure) {
    (_, :stations) => 1
    (_, :voters) => registered
    (:accepted(sheet), :votes(candidate)) => sheet.votes.get(candidate) else 0
    (:accepted(sheet), :rejected) => sheet.rejected
    (:accepted(sheet), :ballots) => sheet.votes.sum() + sheet.rejected
    (:accepted(_), :accepted) => 1
    (:accepted(_), _) => 0
    (_, :voters_missing) => registered
    (:incomplete, :incomplete)
      | (:disputed, :disputed)
      | (:excluded, :excluded)
      | (:silent, :silent) => 1
    else => 0
  }
}

// Whether a row has this name, and these counts after its coverage.
spec fn reads(cells: [Text], name: Str, counts: [Int]) -> Bool {
  cells.size == 3 + counts.size
    and cells[1] == name
    and every at, number in counts { cells[3 + at].bytes == signed_decimal(number) }
}
