// Adds up the accepted votes, and what's still missing, for each region and for the nation.
import csv
import time
import ./election { nation_name }
import ./sheet { Count }
import ./standing { Standing }
import ./tally { Tally }

type Measure =
  | stations
  | accepted
  | incomplete
  | disputed
  | excluded
  | silent
  | voters
  | voters_missing
  | votes(candidate: Size)
  | rejected
  | ballots

// What one station adds to one column.
data Share { region: Size, amount: Count }

type Column { regional: List<Int>, national: Int }
  claim @regional.sum() == @national

// Returns a CSV file with a row for each region, and then one for the nation.
pub fn render(count: Tally, now: Moment) -> Text {
  regions = count.election.regions
  standings = List.filled_by(count.election.stations.size, station => count.standing_of(station))
  var columns = Map<Measure, Column>(), header: List<Text> = ["as_of", "region", "coverage"]
  for (heading, measure) in measures(count.election.candidates) {
    shares = List.filled_by(standings.size, at => {
      station = count.election.stations[at]
      Share { region: station.region, amount: amount(measure, standings[at], station.registered) }
    })

    header.push(heading)
    columns[measure] = add_up(shares, regions.size)
  }

  var out = csv.Writer.for_people(',', line_ending: :lf)
  out.write_row(header)
  for at, name in regions {
    out.write_row(row(now, name, columns, column => column.regional[at]))
  }

  out.write_row(row(now, nation_name, columns, column => column.national))
  out.take_text()
}

fn measures(candidates: [Text]) -> List<(Text, Measure)> {
  var all: List<(Text, Measure)> = [
    ("stations", :stations),
    ("accepted", :accepted),
    ("incomplete", :incomplete),
    ("disputed", :disputed),
    ("excluded", :excluded),
    ("silent", :silent),
    ("voters", :voters),
    ("voters_missing", :voters_missing),
  ]
  for at, code in candidates { all.push((code, :votes(at))) }
  all + [("rejected", :rejected), ("ballots", :ballots)]
}

fn amount(measure: Measure, standing: Standing, registered: Count) -> Count {
  // A station with no accepted version adds no votes.
  claim if standing is not :accepted(_) and measure is :votes(_) | :rejected | :ballots {
    result == 0
  }

  match measure {
    :stations => 1
    :accepted => one_if(standing is :accepted(_))
    :incomplete => one_if(standing is :incomplete)
    :disputed => one_if(standing is :disputed)
    :excluded => one_if(standing is :excluded)
    :silent => one_if(standing is :silent)
    :voters => registered
    :voters_missing => if standing is :accepted(_) { 0 } else { registered }
    :votes(candidate) => if standing is :accepted(sheet) { sheet.votes[candidate] } else { 0 }
    :rejected => if standing is :accepted(sheet) { sheet.rejected } else { 0 }
    :ballots => if standing is :accepted(sheet) { sheet.total } else { 0 }
  }
}

fn one_if(holds: Bool) -> Count {
  if holds { 1 } else { 0 }
}

spec fn amount_in(region: Int, shares: [Share]) -> Int {
  shares.sum(share => if share.region == region { share.amount } else { 0 })
}

fn add_up(shares: [Share], region_count: Size) -> Column {
  // Each station is counted once in the nation, and once in its own region.
  claim result.national == shares.sum(share => share.amount)
  claim result.regional.size == region_count
  claim every region, total in result.regional { total == amount_in(region, shares) }

  var regional = List.filled(region_count, 0)
  for share in shares { regional[share.region] += share.amount }
  Column { regional, national: shares.sum(share => share.amount) }
}

fn row(
  now: Moment,
  name: Str,
  columns: Map<Measure, Column>,
  pick: fn(Column) -> Int,
) -> List<Text> {
  coverage = percent(pick(columns[:accepted]), pick(columns[:stations]))
  var cells: List<Text> = [time.format(now), name, coverage]
  for _, column in columns { cells.push("{pick(column)}") }
  cells
}

// Rounds down, so that 100.0% means that nothing is missing.
fn percent(part: Int, whole: Int) -> Text {
  tenths = part * 1000 / whole
  "{tenths / 10}.{tenths % 10}%"
}
