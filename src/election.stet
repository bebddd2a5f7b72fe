// What's known before the count: the ballot, the stations, and who observes each.
import csv
import unicode
import ./phone { Phone }
import ./sheet { Count }

// `region` and `station` are positions in the Election's lists.
pub data Station { code: Text, region: Size, registered: Count }
pub data Observer { phone: Phone, name: Text, station: Size }

pub type Election {
  pub readonly candidates: List<Text> = [],
  pub readonly regions: List<Text> = [],
  pub readonly stations: List<Station> = [],
  pub readonly observers: List<Observer> = [],
  region_by_key: Map<Text, Size> = Map(),
  station_by_code: Map<Text, Size> = Map(),
  observer_by_phone: Map<Phone, Size> = Map(),
}
  claim every station in @stations { station.region < @regions.size }
  claim every _, at in @region_by_key { at < @regions.size }
  claim every observer in @observers { observer.station < @stations.size }

  // The indexes agree with the lists, so no station and no phone is listed twice.
  claim every at, station in @stations { @station_by_code.get(station.code) == at }
  claim every code, at in @station_by_code { at < @stations.size and @stations[at].code == code }
  claim every at, observer in @observers { @observer_by_phone.get(observer.phone) == at }
  claim every number, at in @observer_by_phone {
    at < @observers.size and @observers[at].phone == number
  }

pub const rejected_label = "REJ"
pub const total_label = "TOTAL"
pub const nation_name = "National"
const nation_key: Text = region_key(nation_name)

// These keep every question short enough for one SMS.
pub const max_candidate_code = 8
pub const max_station_code = 12

pub data BadRoster { file: Text, reason: Text }

data CandidateRow { code: Text }
data StationRow { station: Text, region: Text, registered: Count }
data ObserverRow { phone: Text, name: Text, station: Text }
CandidateRow is csv.Csv
StationRow is csv.Csv
ObserverRow is csv.Csv

// Takes the text of candidates.csv, stations.csv and observers.csv.
pub fn Election.read(candidates: Str, stations: Str, observers: Str) -> Election {
  var election = Election {}
  for row in rows<CandidateRow>("candidates.csv", candidates) { election.add_candidate(row) }
  for row in rows<StationRow>("stations.csv", stations) { election.add_station(row) }
  for row in rows<ObserverRow>("observers.csv", observers) { election.add_observer(row) }
  election
}

// Names that have the same key are one region.
fn region_key(name: Str) -> Text { unicode.name_key(name) }

pub fn is_same_region(one: Str, other: Str) -> Bool { region_key(one) == region_key(other) }

pub fn Election.has_region(self, name: Str) -> Bool { @region_by_key.has(region_key(name)) }

pub fn Election.find_station(self, code: Str) -> Size? {
  claim if result is some(at) { at < @stations.size }
  claim every at, station in @stations { (result == at) == (station.code == code.upper_ascii()) }

  @station_by_code.get(code.upper_ascii())
}

pub fn Election.find_observer(self, number: Str) -> Size? {
  claim if result is some(at) { at < @observers.size }
  claim every at, observer in @observers {
    (result == at) == (Phone.read(number) == observer.phone)
  }

  @observer_by_phone.get(try Phone.read(number))
}

// A whole report has one figure for each of these.
pub fn Election.labels(self) -> List<Text> { @candidates + [rejected_label, total_label] }

fn rows<Row: csv.Csv + Owned>(file: Str, text: Str) -> List<Row> {
  found = csv.decode<Row>(text, ',', csv.RecordOptions { trim_cells: true }) catch e {
    fail BadRoster { file, reason: "{e}" }
  }

  demand(not found.is_empty(), file, "it has no rows")
  found
}

fn demand(holds: Bool, file: Str, reason: Str) {
  if not holds { fail BadRoster { file, reason } }
}

fn Election.add_candidate(edit self, row: CandidateRow) {
  file = "candidates.csv"
  code = row.code.upper_ascii()
  is_code = 1 <= code.size <= max_candidate_code and code.bytes.all(byte => byte.is_letter())
  demand(is_code, file, "'{code}' isn't 1 to {max_candidate_code} letters")
  demand(not @labels().has(code), file, "{code} is already in use")
  @candidates.push(code)
}

fn Election.add_station(edit self, row: StationRow) {
  file = "stations.csv"
  code = row.station.upper_ascii()
  is_code = 1 <= code.size <= max_station_code
    and code.bytes.all(byte => byte.is_letter() or byte.is_digit())
  demand(is_code, file, "'{code}' isn't 1 to {max_station_code} letters and digits")
  demand(not @station_by_code.has(code), file, "{code} is listed twice")

  key = region_key(row.region)
  demand(not key.is_blank() and key != nation_key, file, "{code} needs a region")

  region = @region_by_key.get(key) else @regions.size
  if region == @regions.size {
    @region_by_key[key] = region
    @regions.push(unicode.trim(row.region))
  }

  @station_by_code[code] = @stations.size
  @stations.push(Station { code, region, registered: row.registered })
}

fn Election.add_observer(edit self, row: ObserverRow) {
  file = "observers.csv"
  number = Phone.read(row.phone)
    else fail BadRoster { file, reason: "'{row.phone}' isn't a Ghanaian phone number" }
  station = @find_station(row.station)
    else fail BadRoster { file, reason: "there's no station '{row.station}'" }
  demand(not @observer_by_phone.has(number), file, "{row.phone} is listed twice")
  @observer_by_phone[number] = @observers.size
  @observers.push(Observer { phone: number, name: row.name, station })
}
