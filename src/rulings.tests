// The clerks' rulings under a clock that can't be trusted, run through the real main.
import csv
import io
import json
import sim
import server/scenarios {
  HostProcess, main_host, peer_address, read_file, run_command, start_command, wait, write_file,
}
import ./events { Sms }
import ./main
import ./sample { ama }

with scenarios

fn with_election(scene: fn()) {
  files: [(Str, [u8])] = [
    ("vote/candidates.csv", sample.candidates.bytes),
    ("vote/stations.csv", sample.stations.bytes),
    ("vote/observers.csv", sample.observers.bytes),
  ]
  settings: [Str] = ["SMS_URL={peer_address("sms")}", "SMS_TOKEN=secret"]
  scenarios.run(main.main, autostart: false, settings: settings, files: files, scene)
}

fn figures(votes: Int) -> Text { "ADO {votes} BOA 0 REJ 0 TOTAL {votes}" }

fn rule(votes: Int?) {
  command = votes.map(count => "confirm vote GA01 \"{figures(count)}\"") else "exclude vote GA01"
  expect run_command("{command} --clerk Efua").exit_code == 0
}

fn stop(worker: HostProcess) {
  wait(2s)
  worker.signal(:term)
  expect worker.wait_for_exit(1m) == 0
}

// The cells under a heading, once a new worker has taken all that's waiting.
fn published(file: Str, heading: Str) -> List<Text> {
  stop(start_command("run vote"))
  rows = csv.rows(read_file("vote/{file}") else panic("the worker has started"), ',')
  column = rows[0].find(heading) else panic("no column {heading}")
  rows[1..].map(row => copy row[column])
}

fn counted() -> Text? { published("totals.csv", "ADO").last() }

type Act = confirm | exclude | report | start_or_stop | remove_book

table Jump | length: Duration {
  back     | -5m
  far_back | -24h
  still    | 0s
  ahead    | 10m
}

// The clock is moved by that much before each act.
type Acts = List<(Jump, Act)> where 3 <= it.size <= 12

// Each report or ruling has votes of its own.
test "whatever the clock does, the last ruling stands, and settles just the texts taken in" (
  acts: Acts,
) {
  set_time_limit(120s)
  with_election(() => {
    var worker: HostProcess? = none, ruled: Int? = none, reported: Int? = none, is_waiting = false
    for at, (jump, act) in acts {
      scenarios.move_clock(jump.length)
      votes = at + 1
      match act {
        :confirm | :exclude => {
          rule(if act is :confirm { votes } else { none })
          ruled = if act is :confirm { votes } else { 0 }
          if not is_waiting { reported = none }
        }
        :report => {
          sms = Sms { from: ama, sent: sample.minute(at), text: "GA01 {figures(votes)}" }
          write_file("vote/inbox/{at}", json.encode(sms))
          reported = votes
          is_waiting = true
        }
        :start_or_stop => if worker.take() is some(running) {
          stop(running)
        } else {
          worker = start_command("run vote")
        }
        :remove_book => scenarios.remove_file("vote/holds.json")
      }

      if worker is not none {
        wait(2s)
        is_waiting = false
      }
    }

    if worker is some(running) { stop(running) }
    expect counted() == "{ruled else reported else 0}"
    rows: List<Text> = if ruled is not none and reported is some(votes) {
      [figures(votes), ""]
    } else {
      []
    }

    expect published("calls.csv", "last_good_report") == rows
  })
}

fn rule_by_hand(votes: Int, ahead: Duration) {
  made = Moment.from_ms(scenarios.checkpoint().at) + ahead
  ruling = Ruling { station: "GA01", verdict: :confirm(figures(votes)), clerk: "Kojo", made }
  write_file("vote/rulings/by-hand-{votes}", json.encode(ruling))
}

test "a command and a ruling that's written by hand go by their dates" {
  (ahead, is_command_first) = (each(-1m, 1m), each(false, true))
  with_election(() => {
    if is_command_first { rule(1) }
    rule_by_hand(2, ahead)
    if not is_command_first { rule(1) }
    wait(5m)
    expect counted() == if ahead > 0s { "2" } else { "1" }
  })
}

test "a correction stands even if only the command before it is dated after an older ruling" {
  with_election(() => {
    rule_by_hand(1, -1m)
    expect counted() == "1"
    rule(2)
    scenarios.move_clock(-5m)
    rule(3)
    wait(10m)
    expect counted() == "3"
  })
}

fn move_folder(from: Path, to: Path) { main_host().run_function(() => io.rename(from, to)) }

test "a command's file that's put back late doesn't undo a later command, or what replaced that" {
  is_replaced = each(false, true)
  with_election(() => {
    rule(1)
    move_folder("vote/rulings", "aside")
    scenarios.move_clock(-5m)
    rule(2)
    if is_replaced { rule_by_hand(3, 1s) }
    wait(10m)
    expected = if is_replaced { "3" } else { "2" }
    expect counted() == expected
    move_folder("aside", "vote/rulings")
    expect counted() == expected
  })
}

test "wherever a command is held up, it outranks one that the worker takes meanwhile" {
  operation = each(1..=100)
  with_election(() => {
    rule(1)
    scenarios.remove_file("vote/holds.json")
    scenarios.move_clock(-5m)
    (_, meanwhile) = sim.pause_at_file_operation(operation, 1m, () => rule(2), _ => counted())
    if operation == 100 { expect meanwhile is none }  // So no operation was left out.
    expect counted() == "2"
  })
}

test "whatever fails during a command, its correction stands" {
  with_election(() => {
    _ = simulate(() => run_command("exclude vote GA01 --clerk Efua"))
    scenarios.move_clock(-24h)
    rule(2)
    expect counted() == "2"
  })
}
