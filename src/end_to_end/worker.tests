// These tests run the real main on a simulated machine.
import json
import tasks
import server/scenarios { Peers, read_file, run_command, set_peer, wait, write_file }
import ../events { Ruling, Sms }
import ../sample { ama, esi, kofi, posted, swapped, wrong_sum, yaw }
import ./ga01 { confirm_and_wait, report_and_wait, start_and_wait, with_one_station }
import ./machine {
  FakeGateway, calls, confirm, drop_ruling, drop_text, drop_texts, exclude, national, start_worker,
  stop, with_election,
}

with scenarios, Peers = FakeGateway {}

test "a report's parts are joined across a power cut, and stopping publishes them" {
  with_election(() => {
    drop_text("a", yaw, "AS01 1/2 ADO 5 BOA 6")
    _ = start_worker("--snapshot-every 5s")
    wait(2s)
    scenarios.power_loss()

    worker = start_worker("--snapshot-every 5s")
    wait(1s)
    drop_text("b", yaw, "AS01 2/2 REJ 0 TOTAL 11")
    wait(2s)
    stop(worker)
    expect national() == "5|6|0|11"
  })
}

test "a full disk stops the worker, and the text stays in the inbox" {
  with_election(() => {
    worker = start_worker("--snapshot-every 5s")
    wait(1500ms)
    drop_text("a", ama, "GA01 {posted}")
    scenarios.set_disk_fault(:full)
    expect worker.wait_for_exit(1m) == 1 and read_file("vote/inbox/a") is not none
  })
}

test "it says why it can't start" {
  with_election(() => {
    worker = start_worker("--snapshot-every 5s")
    wait(1s)
    expect run_command("run vote").stderr == "tally: another worker is using this folder\n"
    stop(worker)

    expect run_command("run vote --snapshot-every 0s").exit_code == 2
    expect run_command("run elsewhere").exit_code == 1
    write_file("vote/journal/000000001.json", "?")
    expect run_command("run vote").stderr.contains("the journal is damaged at 000000001.json")
    write_file("vote/stations.csv", "{sample.stations}GA01,Volta,5\n")
    expect run_command("run vote").stderr == "tally: stations.csv: GA01 is listed twice\n"
  })
}

test "a wrong sum is questioned, and the correction counts" {
  with_election(() => {
    drop_text("a", ama, "GA01 {wrong_sum}")
    worker = start_worker("--snapshot-every 5s")
    wait(10s)
    expect Peers.recipients() == [ama] and national() == "0|0|0|0"
    expect Peers.delivered.values()[0].text.contains("add up to 221, but TOTAL is 222")
    drop_text("b", ama, "GA01 {posted}")
    wait(10s)
    expect Peers.times.size == 1 and national() == "120|98|3|221"
    stop(worker)
  })
}

test "a missing part is asked for only after the wait" {
  with_election(() => {
    drop_text("a", yaw, "AS01 1/2 ADO 5 BOA 6")
    worker = start_worker("--part-wait 20s")
    wait(19s)
    expect Peers.recipients().is_empty()
    wait(3s)
    expect Peers.recipients() == [yaw]
    stop(worker)
  })
}

test "questions keep their distance, even across a restart" {
  with_election(() => {
    for at, from in [yaw, ama, esi] { drop_text("{at}", from, "hello") }
    first = start_worker("--snapshot-every 5s")
    wait(2500ms)
    stop(first)
    second = start_worker("--snapshot-every 5s")
    wait(10s)
    expect Peers.recipients() == [yaw, ama, esi] and Peers.times.size == 3
    for at in 1..3 { expect Peers.times[at] - Peers.times[at - 1] >= 2s }
    stop(second)
  })
}

test "a broken gateway holds up only the questions, and each arrives once in the end" {
  fault = each(scenarios.PeerResponse.stall, :down, :status(401), :status(503), :late(1s))
  with_election(() => {
    set_peer("sms", fault)
    drop_text("a", esi, "hello")
    worker = start_worker("--snapshot-every 5s")
    wait(3s)
    drop_text("b", ama, "GA01 {posted}")
    wait(3s)
    expect national() == "120|98|3|221"
    set_peer("sms", :ok)
    wait(1m)
    expect Peers.recipients() == [esi]
    stop(worker)
  })
}

test "a gateway that asks for a pause gets one" {
  with_election(() => {
    busy = scenarios.Behavior { response: :status(429), headers: [("retry-after", "60")] }
    scenarios.set_peer_behavior("sms", busy)
    for from in [ama, esi] { drop_text(from, from, "hello") }
    worker = start_worker("--snapshot-every 5s")
    wait(3s)
    set_peer("sms", :ok)
    wait(55s)
    expect Peers.recipients().is_empty()
    wait(10s)
    expect Peers.recipients() == [esi, ama]
    stop(worker)
  })
}

test "a restart doesn't put off the clerks' call, or repeat the question" {
  with_election(() => {
    drop_text("a", esi, "hello")
    _ = start_worker("--escalate-after 1m")
    wait(40s)
    scenarios.power_loss()
    worker = start_worker("--escalate-after 1m")
    wait(17s)
    expect calls().is_empty()
    wait(10s)
    expect calls() == ["Esi|unanswered"] and Peers.times.size == 1
    stop(worker)
  })
}

test "a clerk settles a conflict, and can take the station out again" {
  with_election(() => {
    drop_text("a", ama, "GA01 {posted}")
    drop_text("b", kofi, "GA01 {swapped}")
    worker = start_worker("--snapshot-every 5s")
    wait(7s)
    expect calls() == ["Ama|conflict", "Kofi|conflict"] and national() == "0|0|0|0"

    expect run_command("confirm vote GA01 \"{swapped}\" --clerk Efua").stdout
      == "The ruling on GA01 is saved for the worker.\n"
    wait(7s)
    expect calls().is_empty() and national() == "98|120|3|221"

    exclude("GA01")
    wait(7s)
    expect calls().is_empty() and national() == "0|0|0|0"
    stop(worker)
  })
}

test "a text and a ruling that come back after a crash don't undo their corrections" {
  sent = Moment.epoch() + 123_456us
  text = Sms { from: ama, sent, text: "GA01 {posted}" }
  correction = Sms { from: ama, sent, text: "GA01 {swapped}" }
  ruling = Ruling { station: "GA02", verdict: :exclude, clerk: "Efua", made: sent }
  with_election(() => {
    drop_texts("a", [text, correction])
    drop_ruling("0", ruling)
    confirm("GA02", swapped)
    _ = start_worker("--snapshot-every 5s")
    wait(2s)
    scenarios.power_loss()

    drop_texts("z", [text])
    drop_ruling("z", ruling)
    worker = start_worker("--snapshot-every 5s")
    wait(2s)
    stop(worker)
    expect national() == "196|240|6|442"
    expect read_file("vote/inbox/z") is none and read_file("vote/rulings/z") is none
  })
}

test "rulings that wait for the worker are taken in the order that they were made" {
  with_election(() => {
    for votes in 1..=20 {
      figures = "ADO {votes} BOA 0 REJ 0 TOTAL {votes}"
      confirm("GA01", figures)
    }

    worker = start_worker("--snapshot-every 5s")
    wait(2s)
    stop(worker)
    expect national() == "20|0|0|20"
  })
}

test "an old ruling that's put back doesn't undo a newer one" {
  old_ruling = Ruling { station: "GA01", verdict: :exclude, clerk: "Efua", made: Moment.epoch() }
  with_election(() => {
    confirm("GA01", swapped)
    worker = start_worker("--snapshot-every 5s")
    wait(2s)
    drop_ruling("mended", old_ruling)
    wait(2s)
    stop(worker)
    expect national() == "98|120|3|221"
    expect worker.stderr().contains("ignored a ruling on GA01 by Efua")
  })
}

test "a clerk's slip is refused on the spot" {
  with_election(() => {
    expect run_command("confirm vote GA01 \"{wrong_sum}\" --clerk Efua")
      == scenarios.CommandResult {
        exit_code: 1,
        stderr: "tally: The votes and REJ add up to 221, but TOTAL is 222, so nothing was saved\n",
      }

    expect run_command("exclude vote XX01 --clerk Efua").stderr.contains("no station XX01")
    expect run_command("exclude vote GA01").exit_code == 2
    expect scenarios.count_writes_containing("Efua") == 0
  })
}

test "whatever fails while everyone works at once, nothing is lost or counted twice" {
  set_time_limit(120s)
  with_election(() => {
    drop_text("a", yaw, "AS01 1/2 ADO 500 BOA 0")
    drop_text("b", yaw, "AS01 2/2 REJ 0 TOTAL 500")
    drop_text("c", esi, "GA02 ADO 1 BOA 1 REJ 1 TOTAL 4")
    confirm("GA01", swapped)

    simulate(() => {
      shaken = start_worker("--snapshot-every 5s")
      wait(3s)
      shaken.signal(:term)
      _ = shaken.wait_for_exit(1m)
    })

    worker = start_worker()
    wait(40s)
    stop(worker)
    expect national() == "598|120|3|721" and Peers.recipients() == [esi]
  })
}

test "two clerks and an observer can all act at once" {
  with_election(() => {
    worker = start_worker("--snapshot-every 5s")
    simulate(only: [], () => {
      _ = tasks.all(
        () => confirm("GA01", swapped),
        () => confirm("GA02", swapped),
        () => drop_text("a", yaw, "AS01 ADO 500 BOA 0 REJ 0 TOTAL 500"),
      )
      wait(3s)
    })

    expect scenarios.becomes_true(30s, () => national() == "696|240|6|942")
    stop(worker)

    // The journal has to tell the same story.
    restarted = start_worker("--snapshot-every 5s")
    wait(1s)
    stop(restarted)
    expect national() == "696|240|6|942"
  })
}

test "a signal while it's starting isn't an error" {
  with_election(() => {
    scenarios.set_disk_fault(:slow(2s))
    worker = start_worker("--snapshot-every 5s")
    wait(1s)
    stop(worker)
    expect worker.stderr() == ""
  })
}

// An earlier version took the second text for a new one, and so gave Ama's question the id 3.
test "a question in an older journal isn't asked again because of a duplicate before it" {
  texts = [(kofi, "GA01 {posted}"), ("0240000002", "GA01 {posted}"), (ama, "hello")].map(
    ((from, text)) => json.encode(events.Event.text(Sms { from, sent: Moment.epoch(), text }))
  )

  attempt = `{"type":"attempt","to":"+233240000001","question":3,"delivery":"sent"}`
  with_one_station(() => {
    for at, line in [texts.join(","), attempt] {
      write_file(
        "vote/journal/00000000{at + 1}.json",
        `{"at":"1970-01-01T00:00:00Z","events":[` + line + "]\}",
      )
    }

    stop(start_and_wait())
    expect calls() == ["Ama|unanswered"] and Peers.times.is_empty()
  })
}

test "after the clock is set back, a clerk's correction still replaces her ruling" {
  (is_first_taken, lull) = (each(false, true), each(0m, 10m))
  with_one_station(() => {
    confirm_and_wait(posted)
    if is_first_taken { stop(start_and_wait()) }
    scenarios.move_clock(-5m)
    confirm_and_wait(swapped)
    wait(lull)
    stop(start_and_wait())
    expect national() == "98|120|3|221"
  })
}

test "after the clock is set back, a ruling doesn't swallow a later report" {
  with_election(() => {
    confirm_and_wait(posted)
    for _ in 0..40 { exclude("GA02") }

    scenarios.move_clock(-5m)
    drop_text("a", ama, "GA01 {swapped}")
    stop(start_and_wait())
    expect national() == "120|98|3|221" and calls() == ["Ama|conflict", "Kofi|conflict"]
  })
}

test "after the clock is set back, a ruling still ends a conflict" {
  with_one_station(() => {
    _ = start_and_wait()
    report_and_wait(kofi, posted)
    report_and_wait(ama, swapped)
    scenarios.move_clock(-5m)
    confirm_and_wait(posted)
    expect national() == "120|98|3|221" and calls().is_empty()
  })
}
