// Adds up the accepted votes, and what's still missing, for each region and for the nation.
import csv
import time
import ./election { Election, nation_name }
import ./sheet { Count }
import ./standing { Standing }
import ./tally { Tally }

part snapshot_rules

type Measure =
  | stations
  | accepted
  | incomplete
  | disputed
  | excluded
  | silent
  | voters
  | voters_missing
  | votes(candidate: Size)
  | rejected
  | ballots

// What one station adds to one column.
data Share { region: Size, amount: Count }

type Column { regional: List<Int>, national: Int }
  claim @regional.sum() == @national

// Returns a CSV file with a row for each region, and then one for the nation.
pub fn render(count: Tally, now: Moment) -> Text {
  var out = csv.Writer.for_people(',', line_ending: :lf)
  for cells in rows(count.election, count.standings(), measures(count.election.candidates), now) {
    out.write_row(cells)
  }

  out.take_text()
}

fn rows(
  roster: Election,
  standings: [Standing],
  measured: [(Text, Measure)],
  now: Moment,
) -> List<List<Text>> {
  proved require standings.size == roster.stations.size

  // Under each heading, each region has its own stations' total, and the nation has all of theirs.
  claim result.size == roster.regions.size + 2
  claim every at, (heading, _) in measured { result[0].get(3 + at) == heading }
  claim every region, name in roster.regions {
    reads(result[1 + region], name, totals_of(measured, region, roster, standings))
  }

  claim reads(result[result.size - 1], nation_name, totals_of(measured, none, roster, standings))

  stations = column_of(:stations, roster, standings)
  accepted = column_of(:accepted, roster, standings)
  columns = measured.map(((_, measure)) => column_of(measure, roster, standings))

  header: List<Text> = ["as_of", "region", "coverage"]
  var all: List<List<Text>> = [header + measured.map(((heading, _)) => heading)]
  for at, name in roster.regions {
    invariant all.size == 1 + at

    counts = columns.map(column => column.regional[at])
    prove counts == totals_of(measured, at, roster, standings)
    all.push(row(now, name, percent(accepted.regional[at], stations.regional[at]), counts))
  }

  counts = columns.map(column => column.national)
  all.push(row(now, nation_name, percent(accepted.national, stations.national), counts))
  all
}

fn column_of(measure: Measure, roster: Election, standings: [Standing]) -> Column {
  proved require standings.size == roster.stations.size
  claim result.national == total_of(measure, none, roster, standings)
  claim result.regional.size == roster.regions.size
  claim every region, total in result.regional {
    total == total_of(measure, region, roster, standings)
  }

  shares = List.filled_by(standings.size, at => {
    station = roster.stations[at]
    Share { region: station.region, amount: amount(measure, standings[at], station.registered) }
  })

  prove every at, share in shares {
    share.region == roster.stations[at].region
      and share.amount == due(measure, standings[at], roster.stations[at].registered)
  }

  add_up(shares, roster.regions.size)
}

fn measures(candidates: [Text]) -> List<(Text, Measure)> {
  var all: List<(Text, Measure)> = [
    ("stations", :stations),
    ("accepted", :accepted),
    ("incomplete", :incomplete),
    ("disputed", :disputed),
    ("excluded", :excluded),
    ("silent", :silent),
    ("voters", :voters),
    ("voters_missing", :voters_missing),
  ]
  for at, code in candidates { all.push((code, :votes(at))) }
  all + [("rejected", :rejected), ("ballots", :ballots)]
}

fn amount(measure: Measure, standing: Standing, registered: Count) -> Count {
  claim result == due(measure, standing, registered)

  // A station with no accepted version adds no votes.
  claim if standing is not :accepted(_) and measure is :votes(_) | :rejected | :ballots {
    result == 0
  }

  match measure {
    :stations => 1
    :accepted => one_if(standing is :accepted(_))
    :incomplete => one_if(standing is :incomplete)
    :disputed => one_if(standing is :disputed)
    :excluded => one_if(standing is :excluded)
    :silent => one_if(standing is :silent)
    :voters => registered
    :voters_missing => if standing is :accepted(_) { 0 } else { registered }
    :votes(candidate) => if standing is :accepted(sheet) { sheet.votes[candidate] } else { 0 }
    :rejected => if standing is :accepted(sheet) { sheet.rejected } else { 0 }
    :ballots => if standing is :accepted(sheet) { sheet.total } else { 0 }
  }
}

fn one_if(holds: Bool) -> Count {
  if holds { 1 } else { 0 }
}

spec fn amount_in(region: Int, shares: [Share]) -> Int {
  shares.sum(share => if share.region == region { share.amount } else { 0 })
}

fn add_up(shares: [Share], region_count: Size) -> Column {
  // Each station is counted once in the nation, and once in its own region.
  claim result.national == shares.sum(share => share.amount)
  claim result.regional.size == region_count
  claim every region, total in result.regional { total == amount_in(region, shares) }

  var regional = List.filled(region_count, 0)
  for share in shares { regional[share.region] += share.amount }
  Column { regional, national: shares.sum(share => share.amount) }
}

fn row(now: Moment, name: Str, coverage: Str, counts: [Int]) -> List<Text> {
  claim reads(result, name, counts)

  var cells: List<Text> = [time.format(now), name, coverage]
  for number in counts { cells.push("{number}") }
  cells
}

// Rounds down, so that 100.0% means that nothing is missing.
fn percent(part: Int, whole: Int) -> Text {
  tenths = part * 1000 / whole
  "{tenths / 10}.{tenths % 10}%"
}
