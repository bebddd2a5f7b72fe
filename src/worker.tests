// Several workers on one folder, run through the real main.
import csv
import io
import json
import sim
import server/scenarios {
  HostProcess, main_host, peer_address, read_file, run_command, start_command, wait, write_file,
}
import ./main

with scenarios

fn phone_at(station: Int) -> Text { "024{station.zero_pad(7)}" }

// There are 20 stations, with an observer each.
fn with_roster(scene: fn()) {
  stations = List.filled_by(20, at => "S{at},Accra,900\n").join("")
  observers = List.filled_by(20, at => "{phone_at(at)},Observer,S{at}\n").join("")
  settings: [Str] = ["SMS_URL={peer_address("sms")}", "SMS_TOKEN=secret"]
  scenarios.run(main.main, autostart: false, settings: settings, () => {
    write_file("vote/candidates.csv", "code\nADO\nBOA\n")
    write_file("vote/stations.csv", "station,region,registered\n{stations}")
    write_file("vote/observers.csv", "phone,name,station\n{observers}")
    scene()
  })
}

fn report_from(station: Int) {
  text = "S{station} ADO 120 BOA 98 REJ 3 TOTAL 221"
  sms = Sms { from: phone_at(station), sent: Moment.epoch(), text }
  write_file("vote/inbox/{station}", json.encode(sms))
}

fn copy_folder(from: Path, to: Path) {
  io.make_folders(to)
  for entry in io.list(from) {
    if entry.stat.kind is :folder {
      copy_folder("{from}/{entry.name}", "{to}/{entry.name}")
    } else {
      io.copy_file("{from}/{entry.name}", "{to}/{entry.name}")
    }
  }
}

fn back_up() {
  main_host().run_function(() => {
    io.remove_tree("backup")
    copy_folder("vote", "backup")
  })
}

fn restore() {
  main_host().run_function(() => {
    io.rename("vote", "replaced")
    io.rename("backup", "vote")
  })
}

fn stop(worker: HostProcess) {
  worker.signal(:term)
  expect worker.wait_for_exit(1m) == 0
}

// Just one of the workers may still be running, and the rest have to have said why they aren't.
fn stop_the_survivor(workers: [HostProcess]) {
  [survivor] =
    workers.filter(worker => worker.exit_code() is none) else panic("just one worker carries on")
  expect workers.count(worker => worker.exit_code() == 1 and worker.stderr().starts_with("tally: "))
    == workers.size - 1
  stop(survivor)
}

// The nation's count under this heading, as a new worker finds it.
fn recount(heading: Str) -> Text? {
  worker = start_command("run vote")
  wait(2s)
  stop(worker)
  rows = csv.rows(try read_file("vote/totals.csv"), ',')
  (try rows.last()).get(try rows[0].find(heading))
}

test "only one worker carries on if the lock is removed, or the folder is replaced by a copy" {
  is_replaced = each(false, true)
  with_roster(() => {
    first = start_command("run vote")
    wait(1500ms)
    if is_replaced {
      back_up()
      restore()
    } else {
      scenarios.remove_file("vote/lock")
    }

    second = start_command("run vote")
    for station in 0..20 {
      wait(500ms)
      report_from(station)
    }

    wait(2s)
    stop_the_survivor([first, second])
    expect recount("accepted") == "20"
  })
}

// The backup is from before the first worker saw the files that are waiting. The copy is new.
type Upset = left_alone | lock_removed | copied | restored

test "wherever a worker is when another starts, one carries on, and no text or ruling is lost" {
  set_time_limit(120s)
  (upset, operation) = (each(Upset.all), each(1..=120))
  with_roster(() => {
    first = start_command("run vote")
    wait(1500ms)
    for station in 0..2 { report_from(station) }
    expect run_command("exclude vote S19 --clerk Efua").exit_code == 0
    back_up()

    (_, second) = sim.pause_at_file_operation(
      operation,
      1m,
      () => wait(1s),
      _ => {
        if upset is :lock_removed { scenarios.remove_file("vote/lock") }
        if upset is :copied { back_up() }
        if upset is :copied | :restored { restore() }
        report_from(2)
        started = start_command("run vote")
        wait(200ms)
        report_from(3)
        started
      },
    )

    if operation == 120 { expect second is none }  // So no operation was left out.
    other = second else return
    report_from(4)
    wait(3s)
    stop_the_survivor([first, other])
    expect (recount("accepted"), recount("excluded")) == ("5", "1")
  })
}
