// Only one worker carries on in a folder, however many are started.
import io
import sim
import server/scenarios { HostProcess, main_host, wait }
import ../events { Sms }
import ./machine {
  drop_texts, exclude, national, run_worker_briefly, start_worker, stop, with_election,
}

with scenarios

fn phone_at(station: Int) -> Text { "024{station.zero_pad(7)}" }

// Each station has one observer.
fn with_twenty_stations(scene: fn()) {
  stations = List.filled_by(20, at => "S{at},Accra,900\n").join("")
  observers = List.filled_by(20, at => "{phone_at(at)},Observer,S{at}\n").join("")
  with_election("station,region,registered\n{stations}", "phone,name,station\n{observers}", scene)
}

fn report_from(station: Int) {
  text = "S{station} ADO 120 BOA 98 REJ 3 TOTAL 221"
  drop_texts("{station}", [Sms { from: phone_at(station), sent: Moment.epoch(), text }])
}

fn copy_folder(from: Path, to: Path) {
  io.make_folders(to)
  for entry in io.list(from) {
    if entry.stat.kind is :folder {
      copy_folder("{from}/{entry.name}", "{to}/{entry.name}")
    } else {
      io.copy_file("{from}/{entry.name}", "{to}/{entry.name}")
    }
  }
}

fn back_up() {
  main_host().run_function(() => {
    io.remove_tree("backup")
    copy_folder("vote", "backup")
  })
}

fn restore() {
  main_host().run_function(() => {
    io.rename("vote", "replaced")
    io.rename("backup", "vote")
  })
}

// Just one of the workers may still be running, and the rest have to have said why they aren't.
fn stop_the_survivor(workers: [HostProcess]) {
  [survivor] =
    workers.filter(worker => worker.exit_code() is none) else panic("just one worker carries on")
  expect workers.count(worker => worker.exit_code() == 1 and worker.stderr().starts_with("tally: "))
    == workers.size - 1
  stop(survivor)
}

test "only one worker carries on if the lock is removed, or the folder is replaced by a copy" {
  is_replaced = each(false, true)
  with_twenty_stations(() => {
    first = start_worker()
    wait(1500ms)
    if is_replaced {
      back_up()
      restore()
    } else {
      scenarios.remove_file("vote/lock")
    }

    second = start_worker()
    for station in 0..20 {
      wait(500ms)
      report_from(station)
    }

    wait(2s)
    stop_the_survivor([first, second])
    run_worker_briefly()
    expect national("accepted") == "20"
  })
}

// The backup is from before the first worker saw the files that are waiting. The copy is new.
type Upset = left_alone | lock_removed | copied | restored

test "wherever a worker is when another starts, one carries on, and no text or ruling is lost" {
  set_time_limit(120s)
  (upset, operation) = (each(Upset.all), each(1..=120))
  with_twenty_stations(() => {
    first = start_worker()
    wait(1500ms)
    for station in 0..2 { report_from(station) }
    exclude("S19")
    back_up()

    (_, second) = sim.pause_at_file_operation(
      operation,
      1m,
      () => wait(1s),
      _ => {
        if upset is :lock_removed { scenarios.remove_file("vote/lock") }
        if upset is :copied { back_up() }
        if upset is :copied | :restored { restore() }
        report_from(2)
        started = start_worker()
        wait(200ms)
        report_from(3)
        started
      },
    )

    if operation == 120 { expect second is none }  // So no operation was left out.
    other = second else return
    report_from(4)
    wait(3s)
    stop_the_survivor([first, other])
    run_worker_briefly()
    expect national("accepted excluded") == "5|1"
  })
}
