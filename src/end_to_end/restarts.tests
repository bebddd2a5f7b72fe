// Starting and stopping the worker. Whatever ends it, nothing is lost or counted twice.
import tasks
import server/scenarios { Peers, read_file, run_command, wait, write_file }
import ../events { Ruling, Sms }
import ../sample { ama, esi, posted, swapped, yaw }
import ./machine {
  FakeGateway, calls, confirm, drop_ruling, drop_text, drop_texts, national, start_worker, stop,
  with_election,
}

with scenarios, Peers = FakeGateway {}

test "a report's parts are joined across a power cut, and stopping publishes them" {
  with_election(() => {
    drop_text("a", yaw, "AS01 1/2 ADO 5 BOA 6")
    _ = start_worker("--snapshot-every 5s")
    wait(2s)
    scenarios.power_loss()

    worker = start_worker("--snapshot-every 5s")
    wait(1s)
    drop_text("b", yaw, "AS01 2/2 REJ 0 TOTAL 11")
    wait(2s)
    stop(worker)
    expect national() == "5|6|0|11"
  })
}

test "a full disk stops the worker, and the text stays in the inbox" {
  with_election(() => {
    worker = start_worker("--snapshot-every 5s")
    wait(1500ms)
    drop_text("a", ama, "GA01 {posted}")
    scenarios.set_disk_fault(:full)
    expect worker.wait_for_exit(1m) == 1 and read_file("vote/inbox/a") is not none
  })
}

test "it says why it can't start" {
  with_election(() => {
    worker = start_worker("--snapshot-every 5s")
    wait(1s)
    expect run_command("run vote").stderr == "tally: another worker is using this folder\n"
    stop(worker)

    expect run_command("run vote --snapshot-every 0s").exit_code == 2
    expect run_command("run elsewhere").exit_code == 1
    write_file("vote/journal/000000001.json", "?")
    expect run_command("run vote").stderr.contains("the journal is damaged at 000000001.json")
    write_file("vote/stations.csv", "{sample.stations}GA01,Volta,5\n")
    expect run_command("run vote").stderr == "tally: stations.csv: GA01 is listed twice\n"
  })
}

test "a restart doesn't put off the clerks' call, or repeat the question" {
  with_election(() => {
    drop_text("a", esi, "hello")
    _ = start_worker("--escalate-after 1m")
    wait(40s)
    scenarios.power_loss()
    worker = start_worker("--escalate-after 1m")
    wait(17s)
    expect calls().is_empty()
    wait(10s)
    expect calls() == ["Esi|unanswered"] and Peers.times.size == 1
    stop(worker)
  })
}

test "a text and a ruling that come back after a crash don't undo their corrections" {
  sent = Moment.epoch() + 123_456us
  text = Sms { from: ama, sent, text: "GA01 {posted}" }
  correction = Sms { from: ama, sent, text: "GA01 {swapped}" }
  ruling = Ruling { station: "GA02", verdict: :exclude, clerk: "Efua", made: sent }
  with_election(() => {
    drop_texts("a", [text, correction])
    drop_ruling("0", ruling)
    confirm("GA02", swapped)
    _ = start_worker("--snapshot-every 5s")
    wait(2s)
    scenarios.power_loss()

    drop_texts("z", [text])
    drop_ruling("z", ruling)
    worker = start_worker("--snapshot-every 5s")
    wait(2s)
    stop(worker)
    expect national() == "196|240|6|442"
    expect read_file("vote/inbox/z") is none and read_file("vote/rulings/z") is none
  })
}

test "whatever fails while everyone works at once, nothing is lost or counted twice" {
  set_time_limit(120s)
  with_election(() => {
    drop_text("a", yaw, "AS01 1/2 ADO 500 BOA 0")
    drop_text("b", yaw, "AS01 2/2 REJ 0 TOTAL 500")
    drop_text("c", esi, "GA02 ADO 1 BOA 1 REJ 1 TOTAL 4")
    confirm("GA01", swapped)

    simulate(() => {
      shaken = start_worker("--snapshot-every 5s")
      wait(3s)
      shaken.signal(:term)
      _ = shaken.wait_for_exit(1m)
    })

    worker = start_worker()
    wait(40s)
    stop(worker)
    expect national() == "598|120|3|721" and Peers.recipients() == [esi]
  })
}

test "two clerks and an observer can all act at once" {
  with_election(() => {
    worker = start_worker("--snapshot-every 5s")
    simulate(only: [], () => {
      _ = tasks.all(
        () => confirm("GA01", swapped),
        () => confirm("GA02", swapped),
        () => drop_text("a", yaw, "AS01 ADO 500 BOA 0 REJ 0 TOTAL 500"),
      )
      wait(3s)
    })

    // The worker may have been held up before its first snapshot.
    expect scenarios.becomes_true(
      30s,
      () => read_file("vote/totals.csv") is not none and national() == "696|240|6|942",
    )
    stop(worker)

    // The journal has to tell the same story.
    restarted = start_worker("--snapshot-every 5s")
    wait(1s)
    stop(restarted)
    expect national() == "696|240|6|942"
  })
}

test "a signal while it's starting isn't an error" {
  with_election(() => {
    scenarios.set_disk_fault(:slow(2s))
    worker = start_worker("--snapshot-every 5s")
    wait(1s)
    stop(worker)
    expect worker.stderr() == ""
  })
}
