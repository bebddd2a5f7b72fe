// The clerks' rulings under a clock that can't be trusted, run through the real main.
import csv
import json
import server/scenarios {
  HostProcess, peer_address, read_file, run_command, start_command, wait, write_file,
}
import ./events { Sms }
import ./main
import ./sample { ama }

with scenarios

fn with_election(scene: fn()) {
  files: [(Str, [u8])] = [
    ("vote/candidates.csv", sample.candidates.bytes),
    ("vote/stations.csv", sample.stations.bytes),
    ("vote/observers.csv", sample.observers.bytes),
  ]
  settings: [Str] = ["SMS_URL={peer_address("sms")}", "SMS_TOKEN=secret"]
  scenarios.run(main.main, autostart: false, settings: settings, files: files, scene)
}

fn figures(votes: Int) -> Text { "ADO {votes} BOA 0 REJ 0 TOTAL {votes}" }

fn rule(votes: Int?) {
  command = votes.map(count => "confirm vote GA01 \"{figures(count)}\"") else "exclude vote GA01"
  expect run_command("{command} --clerk Efua").exit_code == 0
}

fn stop(worker: HostProcess) {
  wait(2s)
  worker.signal(:term)
  expect worker.wait_for_exit(1m) == 0
}

// The cells under a heading, once a new worker has taken all that's waiting.
fn published(file: Str, heading: Str) -> List<Text> {
  stop(start_command("run vote"))
  rows = csv.rows(read_file("vote/{file}") else panic("the worker has started"), ',')
  column = rows[0].find(heading) else panic("no column {heading}")
  rows[1..].map(row => copy row[column])
}

fn counted() -> Text? { published("totals.csv", "ADO").last() }

type Act = confirm | exclude | report | start_or_stop | remove_book

table Jump | length: Duration {
  back     | -5m
  far_back | -24h
  still    | 0s
  ahead    | 10m
}

// The clock is moved by that much before each act.
type Acts = List<(Jump, Act)> where 3 <= it.size <= 12

// Each report or ruling has votes of its own.
test "whatever the clock does, the last ruling stands, and settles just the texts taken in" (
  acts: Acts,
) {
  set_time_limit(120s)
  with_election(() => {
    var worker: HostProcess? = none, ruled: Int? = none, reported: Int? = none, is_waiting = false
    for at, (jump, act) in acts {
      scenarios.move_clock(jump.length)
      votes = at + 1
      match act {
        :confirm | :exclude => {
          rule(if act is :confirm { votes } else { none })
          ruled = if act is :confirm { votes } else { 0 }
          if not is_waiting { reported = none }
        }
        :report => {
          sms = Sms { from: ama, sent: sample.minute(at), text: "GA01 {figures(votes)}" }
          write_file("vote/inbox/{at}", json.encode(sms))
          reported = votes
          is_waiting = true
        }
        :start_or_stop => if worker.take() is some(running) {
          stop(running)
        } else {
          worker = start_command("run vote")
        }
        :remove_book => scenarios.remove_file("vote/holds.json")
      }

      if worker is not none {
        wait(2s)
        is_waiting = false
      }
    }

    if worker is some(running) { stop(running) }
    expect counted() == "{ruled else reported else 0}"
    rows: List<Text> = if ruled is not none and reported is some(votes) {
      [figures(votes), ""]
    } else {
      []
    }

    expect published("calls.csv", "last_good_report") == rows
  })
}
