// Which of the clerks' rulings stands, and which texts it settles.
import io
import sim
import server/scenarios { HostProcess, Peers, main_host, run_command, wait }
import ../events { Ruling, Sms }
import ../sample { ama, kofi, posted, swapped, wrong_sum }
import ./ga01 { confirm_and_wait, report_and_wait, start_and_wait, with_one_station }
import ./machine {
  FakeGateway, calls, confirm, drop_ruling, drop_text, drop_texts, exclude, national, now,
  run_worker_briefly, start_worker, stop, with_election,
}

with scenarios, Peers = FakeGateway {}

fn figures(votes: Int) -> Text { "ADO {votes} BOA 0 REJ 0 TOTAL {votes}" }

fn confirm_votes(votes: Int) { confirm("GA01", figures(votes)) }

// ADO's votes, once a new worker has taken all that's waiting.
fn recount() -> Text {
  run_worker_briefly()
  national("ADO")
}

fn rule_by_hand(votes: Int, ahead: Duration) {
  made = now() + ahead
  ruling = Ruling { station: "GA01", verdict: :confirm(figures(votes)), clerk: "Kojo", made }
  drop_ruling("by-hand-{votes}", ruling)
}

fn move_folder(from: Path, to: Path) { main_host().run_function(() => io.rename(from, to)) }

type Act = confirm | exclude | report | start_or_stop | remove_book

table Jump | length: Duration {
  back     | -5m
  far_back | -24h
  still    | 0s
  ahead    | 10m
}

// The clock is moved by that much before each act.
type Acts = List<(Jump, Act)> where 3 <= it.size <= 12

test "a clerk settles a conflict, and can take the station out again" {
  with_election(() => {
    drop_text("a", ama, "GA01 {posted}")
    drop_text("b", kofi, "GA01 {swapped}")
    worker = start_worker("--snapshot-every 5s")
    wait(7s)
    expect calls() == ["Ama|conflict", "Kofi|conflict"] and national() == "0|0|0|0"

    expect run_command("confirm vote GA01 \"{swapped}\" --clerk Efua").stdout
      == "The ruling on GA01 is saved for the worker.\n"
    wait(7s)
    expect calls().is_empty() and national() == "98|120|3|221"

    exclude("GA01")
    wait(7s)
    expect calls().is_empty() and national() == "0|0|0|0"
    stop(worker)
  })
}

test "a clerk's slip is refused on the spot" {
  with_election(() => {
    expect run_command("confirm vote GA01 \"{wrong_sum}\" --clerk Efua")
      == scenarios.CommandResult {
        exit_code: 1,
        stderr: "tally: The votes and REJ add up to 221, but TOTAL is 222, so nothing was saved\n",
      }

    expect run_command("exclude vote XX01 --clerk Efua").stderr.contains("no station XX01")
    expect run_command("exclude vote GA01").exit_code == 2
    expect scenarios.count_writes_containing("Efua") == 0
  })
}

test "rulings that wait for the worker are taken in the order that they were made" {
  with_election(() => {
    for votes in 1..=20 {
      figures = "ADO {votes} BOA 0 REJ 0 TOTAL {votes}"
      confirm("GA01", figures)
    }

    worker = start_worker("--snapshot-every 5s")
    wait(2s)
    stop(worker)
    expect national() == "20|0|0|20"
  })
}

test "an old ruling that's put back doesn't undo a newer one" {
  old_ruling = Ruling { station: "GA01", verdict: :exclude, clerk: "Efua", made: Moment.epoch() }
  with_election(() => {
    confirm("GA01", swapped)
    worker = start_worker("--snapshot-every 5s")
    wait(2s)
    drop_ruling("mended", old_ruling)
    wait(2s)
    stop(worker)
    expect national() == "98|120|3|221"
    expect worker.stderr().contains("ignored a ruling on GA01 by Efua")
  })
}

test "after the clock is set back, a clerk's correction still replaces her ruling" {
  (is_first_taken, lull) = (each(false, true), each(0m, 10m))
  with_one_station(() => {
    confirm_and_wait(posted)
    if is_first_taken { stop(start_and_wait()) }
    scenarios.move_clock(-5m)
    confirm_and_wait(swapped)
    wait(lull)
    stop(start_and_wait())
    expect national() == "98|120|3|221"
  })
}

test "after the clock is set back, a ruling doesn't swallow a later report" {
  with_election(() => {
    confirm_and_wait(posted)
    for _ in 0..40 { exclude("GA02") }

    scenarios.move_clock(-5m)
    drop_text("a", ama, "GA01 {swapped}")
    stop(start_and_wait())
    expect national() == "120|98|3|221" and calls() == ["Ama|conflict", "Kofi|conflict"]
  })
}

test "after the clock is set back, a ruling still ends a conflict" {
  with_one_station(() => {
    _ = start_and_wait()
    report_and_wait(kofi, posted)
    report_and_wait(ama, swapped)
    scenarios.move_clock(-5m)
    confirm_and_wait(posted)
    expect national() == "120|98|3|221" and calls().is_empty()
  })
}

// Each report or ruling has votes of its own.
test "whatever the clock does, the last ruling stands, and settles just the texts taken in" (
  acts: Acts,
) {
  set_time_limit(120s)
  with_election(() => {
    var worker: HostProcess? = none, ruled: Int? = none, reported: Int? = none, is_waiting = false
    for at, (jump, act) in acts {
      scenarios.move_clock(jump.length)
      votes = at + 1
      match act {
        :confirm | :exclude => {
          if act is :confirm { confirm_votes(votes) } else { exclude("GA01") }
          ruled = if act is :confirm { votes } else { 0 }
          if not is_waiting { reported = none }
        }
        :report => {
          sms = Sms { from: ama, sent: sample.minute(at), text: "GA01 {figures(votes)}" }
          drop_texts("{at}", [sms])
          reported = votes
          is_waiting = true
        }
        :start_or_stop => if worker.take() is some(running) {
          stop(running)
        } else {
          worker = start_worker()
        }
        :remove_book => scenarios.remove_file("vote/holds.json")
      }

      if worker is not none {
        wait(2s)
        is_waiting = false
      }
    }

    if worker is some(running) { stop(running) }
    expect recount() == "{ruled else reported else 0}"
    rows: List<Text> = if ruled is not none and reported is some(votes) {
      [figures(votes), ""]
    } else {
      []
    }

    // This worker has only the journal to go by.
    run_worker_briefly()
    expect calls("last_good_report") == rows
  })
}

test "a command and a ruling that's written by hand go by their dates" {
  (ahead, is_command_first) = (each(-1m, 1m), each(false, true))
  with_election(() => {
    if is_command_first { confirm_votes(1) }
    rule_by_hand(2, ahead)
    if not is_command_first { confirm_votes(1) }
    wait(5m)
    expect recount() == if ahead > 0s { "2" } else { "1" }
  })
}

test "a correction stands even if only the command before it is dated after an older ruling" {
  with_election(() => {
    rule_by_hand(1, -1m)
    expect recount() == "1"
    confirm_votes(2)
    scenarios.move_clock(-5m)
    confirm_votes(3)
    wait(10m)
    expect recount() == "3"
  })
}

test "a command's file that's put back late doesn't undo a later command, or what replaced that" {
  is_replaced = each(false, true)
  with_election(() => {
    confirm_votes(1)
    move_folder("vote/rulings", "aside")
    scenarios.move_clock(-5m)
    confirm_votes(2)
    if is_replaced { rule_by_hand(3, 1s) }
    wait(10m)
    expected = if is_replaced { "3" } else { "2" }
    expect recount() == expected
    move_folder("aside", "vote/rulings")
    expect recount() == expected
  })
}

test "wherever a command is held up, it outranks one that the worker takes meanwhile" {
  operation = each(1..=100)
  with_election(() => {
    confirm_votes(1)
    scenarios.remove_file("vote/holds.json")
    scenarios.move_clock(-5m)
    (_, meanwhile) =
      sim.pause_at_file_operation(operation, 1m, () => confirm_votes(2), _ => recount())
    if operation == 100 { expect meanwhile is none }  // So no operation was left out.
    expect recount() == "2"
  })
}

test "whatever fails during a command, its correction stands" {
  with_election(() => {
    _ = simulate(() => run_command("exclude vote GA01 --clerk Efua"))
    scenarios.move_clock(-24h)
    confirm_votes(2)
    expect recount() == "2"
  })
}
