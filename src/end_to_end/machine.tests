// The simulated machine on which this folder's tests run the real main. The election is in vote/.
import csv
import json
import server/scenarios {
  FakeResponse, HostProcess, PeerRequest, Peers, peer_address, read_file, run_command,
  start_command, wait, write_file,
}
import ../events { Ruling, Sms }
import ../main
import ../sample

pub data Delivered { to: Text, text: Text }

// `delivered` has one text for each idempotency key, and `times` has the time of every request.
// Each reply is held back for `delay`.
pub shared type FakeGateway {
  pub delivered: Map<Text, Delivered> = Map(),
  pub times: List<Moment> = [],
  pub delay: Duration = 0s,
}

pub FakeGateway is Peers {
  fn respond(edit self, request: PeerRequest) -> FakeResponse {
    expect request.route == ["POST", "messages"]
    expect request.header("authorization") == "Bearer secret"
    key = request.header("idempotency-key") else panic("every question has a key")
    @delivered[key] = Delivered { to: request.text_at("to"), text: request.text_at("text") }
    @times.push(request.at)
    FakeResponse { delay_ms: @delay.ms() }
  }
}

pub fn FakeGateway.recipients(self) -> List<Text> {
  @delivered.values().map(question => question.to)
}

// No worker is running when the scene begins.
pub fn with_election(
  stations: Str = sample.stations,
  observers: Str = sample.observers,
  scene: fn(),
) {
  files: [(Str, [u8])] = [
    ("vote/candidates.csv", sample.candidates.bytes),
    ("vote/stations.csv", stations.bytes),
    ("vote/observers.csv", observers.bytes),
  ]
  settings: [Str] = ["SMS_URL={peer_address("sms")}", "SMS_TOKEN=secret"]
  scenarios.run(main.main, autostart: false, settings: settings, files: files, scene)
}

pub fn now() -> Moment { Moment.from_ms(scenarios.checkpoint().at) }

pub fn start_worker(options: Str = "") -> HostProcess { start_command("run vote {options}") }

pub fn stop(worker: HostProcess) {
  worker.signal(:term)
  expect worker.wait_for_exit(1m) == 0
}

pub fn kill(worker: HostProcess) {
  worker.signal(:kill)
  _ = worker.wait_for_exit(1m)
}

// Runs a new worker for long enough to take all that's waiting, and to publish what came of it.
pub fn run_worker_briefly() {
  worker = start_worker()
  wait(2s)
  stop(worker)
}

// The text is dated `ahead` of the clock.
pub fn drop_text(file: Str, from: Str, text: Str, ahead: Duration = 0s) {
  drop_texts(file, [Sms { from, sent: now() + ahead, text }])
}

pub fn drop_texts(file: Str, texts: [Sms]) {
  write_file("vote/inbox/{file}", texts.map(sms => json.encode(sms)).join("\n"))
}

pub fn drop_ruling(file: Str, ruling: Ruling) {
  write_file("vote/rulings/{file}", json.encode(ruling))
}

pub fn confirm(station: Str, figures: Str) {
  expect run_command("confirm vote {station} \"{figures}\" --clerk Efua").exit_code == 0
}

pub fn exclude(station: Str) {
  expect run_command("exclude vote {station} --clerk Efua").exit_code == 0
}

pub const calls_heading = "station,region,observer,phone,reason,problem,last_good_report,other_reports,standing,held_by,tries,note"
pub const call_details = "observer reason problem last_good_report other_reports"

// Each row of a CSV file, as its cells under those headings, with bars between them.
pub fn cells(file: Str, headings: Str) -> List<Text> {
  rows = csv.rows(file, ',')
  columns = headings.words().map(name => rows[0].find(name) else panic("no column {name}"))
  rows[1..].map(row => columns.map(at => row[at]).join("|"))
}

pub fn published(file: Str) -> Text {
  read_file("vote/{file}") else panic("the worker hasn't published {file}")
}

pub fn calls(headings: Str = "observer reason") -> List<Text> {
  cells(published("calls.csv"), headings)
}

pub fn totals(headings: Str) -> List<Text> { cells(published("totals.csv"), headings) }

pub fn national(headings: Str = "ADO BOA rejected ballots") -> Text {
  totals(headings).last() else panic("the nation has a row")
}
