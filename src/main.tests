// These tests run the real main on a simulated machine.
import json
import server/scenarios { HostProcess, read_file, run_command, start_command, wait, write_file }
import ./events { Sms }
import ./sample { ama, esi, yaw }

with scenarios

const ga01 = "GA01 ADO 10 BOA 20 REJ 1 TOTAL 31"

fn with_election(scene: fn()) {
  files: [(Str, [u8])] = [
    ("vote/candidates.csv", sample.candidates.bytes),
    ("vote/stations.csv", sample.stations.bytes),
    ("vote/observers.csv", sample.observers.bytes),
  ]
  scenarios.run(main, autostart: false, files: files, scene)
}

fn start_worker() -> HostProcess { start_command("run vote --snapshot-every 5s") }

fn stop(process: HostProcess) {
  process.signal(:term)
  expect process.wait_for_exit(1m) == 0
}

fn drop_text(file: Str, from: Str, text: Str) {
  sent = Moment.from_ms(scenarios.checkpoint().at)
  write_file("vote/inbox/{file}", json.encode(Sms { from, sent, text }))
}

// The national figures for ADO, BOA, rejected ballots and all ballots.
fn national() -> Text {
  totals = read_file("vote/totals.csv") else return "nothing yet"
  totals.trim().split(',').list().last_items(4).join(" ")
}

test "texts become regular snapshots" {
  with_election(() => {
    process = start_worker()
    wait(1s)
    expect national() == "0 0 0 0"
    drop_text("a", ama, ga01)
    drop_text("b", esi, "GA02 ADO 1 BOA 1 REJ 1 TOTAL 4")
    drop_text("c", "0209999999", "NR01 ADO 1 BOA 1 REJ 1 TOTAL 3")
    wait(6s)
    expect national() == "10 20 1 31" and read_file("vote/inbox/a") is none
    expect process.stderr().contains("0209999999")
    stop(process)
  })
}

test "a report's parts are joined across a power cut, and stopping publishes them" {
  with_election(() => {
    drop_text("a", yaw, "AS01 1/2 ADO 5 BOA 6")
    _ = start_worker()
    wait(2s)
    scenarios.power_loss()

    process = start_worker()
    wait(1s)
    drop_text("b", yaw, "AS01 2/2 REJ 0 TOTAL 11")
    wait(2s)
    stop(process)
    expect national() == "5 6 0 11"
  })
}

test "an observer who's added to the roster needn't send again" {
  with_election(() => {
    drop_text("a", "0209999999", ga01)
    first = start_worker()
    wait(2s)
    stop(first)
    write_file("vote/observers.csv", "{sample.observers}0209999999,Abena,GA01\n")
    second = start_worker()
    wait(2s)
    expect national() == "10 20 1 31"
    stop(second)
  })
}

test "a full disk stops the worker, and the text stays in the inbox" {
  with_election(() => {
    process = start_worker()
    wait(1500ms)
    drop_text("a", ama, ga01)
    scenarios.set_disk_fault(:full)
    expect process.wait_for_exit(1m) == 1 and read_file("vote/inbox/a") is not none
  })
}

test "it says why it can't start" {
  with_election(() => {
    process = start_worker()
    wait(1s)
    expect run_command("run vote").stderr == "tally: another worker is using this folder\n"
    stop(process)

    expect run_command("run vote --snapshot-every 0s").exit_code == 2
    expect run_command("run elsewhere").exit_code == 1
    write_file("vote/journal/000000001.json", "?")
    expect run_command("run vote").stderr.contains("the journal is damaged at 000000001.json")
    write_file("vote/stations.csv", "{sample.stations}GA01,Volta,5\n")
    expect run_command("run vote").stderr == "tally: stations.csv: GA01 is listed twice\n"
  })
}
