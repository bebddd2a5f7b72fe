// These tests run the real main on a simulated machine.
import json
import tasks
import server/scenarios { HostProcess, Peers, read_file, run_command, set_peer, wait, write_file }
import ../election { Election }
import ../events { Ruling, Sms }
import ../query { Timing }
import ../sample { ama, esi, kofi, posted, swapped, wrong_sum, yaw }
import ../tally { Tally }
import ./ga01 {
  confirm_and_wait, expect_disputed, just_ga01, kofi_and_ama, report_and_wait, start_and_wait,
  with_one_station,
}
import ./machine {
  FakeGateway, call_details, calls, calls_heading, cells, confirm, drop_ruling, drop_text,
  drop_texts, exclude, national, now, published, start_worker, stop, totals, with_election,
}

with scenarios, Peers = FakeGateway {}

test "texts become regular snapshots" {
  with_election(() => {
    worker = start_worker("--snapshot-every 5s")
    wait(1s)
    expect national() == "0|0|0|0"
    drop_text("a", ama, "GA01 {posted}")
    drop_text("b", esi, "GA02 ADO 1 BOA 1 REJ 1 TOTAL 4")
    drop_text("c", "0209999999", "NR01 ADO 1 BOA 1 REJ 1 TOTAL 3")
    wait(6s)
    expect national() == "120|98|3|221" and read_file("vote/inbox/a") is none
    expect worker.stderr().contains("0209999999")
    stop(worker)
  })
}

test "each snapshot is kept under its time" {
  with_election(() => {
    worker = start_worker("--snapshot-every 5s")
    wait(1s)
    first = published("totals.csv")
    drop_text("a", ama, "GA01 {posted}")
    wait(6s)
    stop(worker)
    latest = published("totals.csv")
    expect first != latest
    for snapshot in [first, latest] {
      as_of = cells(snapshot, "as_of")[0].replace(":", "")
      expect published("snapshots/{as_of}.csv") == snapshot
    }
  })
}

test "a report's parts are joined across a power cut, and stopping publishes them" {
  with_election(() => {
    drop_text("a", yaw, "AS01 1/2 ADO 5 BOA 6")
    _ = start_worker("--snapshot-every 5s")
    wait(2s)
    scenarios.power_loss()

    worker = start_worker("--snapshot-every 5s")
    wait(1s)
    drop_text("b", yaw, "AS01 2/2 REJ 0 TOTAL 11")
    wait(2s)
    stop(worker)
    expect national() == "5|6|0|11"
  })
}

test "an observer who's added to the roster needn't send again" {
  with_election(() => {
    drop_text("a", "0209999999", "GA01 {posted}")
    first = start_worker("--snapshot-every 5s")
    wait(2s)
    stop(first)
    write_file("vote/observers.csv", "{sample.observers}0209999999,Abena,GA01\n")
    second = start_worker("--snapshot-every 5s")
    wait(2s)
    expect national() == "120|98|3|221"
    stop(second)
  })
}

test "a full disk stops the worker, and the text stays in the inbox" {
  with_election(() => {
    worker = start_worker("--snapshot-every 5s")
    wait(1500ms)
    drop_text("a", ama, "GA01 {posted}")
    scenarios.set_disk_fault(:full)
    expect worker.wait_for_exit(1m) == 1 and read_file("vote/inbox/a") is not none
  })
}

test "it says why it can't start" {
  with_election(() => {
    worker = start_worker("--snapshot-every 5s")
    wait(1s)
    expect run_command("run vote").stderr == "tally: another worker is using this folder\n"
    stop(worker)

    expect run_command("run vote --snapshot-every 0s").exit_code == 2
    expect run_command("run elsewhere").exit_code == 1
    write_file("vote/journal/000000001.json", "?")
    expect run_command("run vote").stderr.contains("the journal is damaged at 000000001.json")
    write_file("vote/stations.csv", "{sample.stations}GA01,Volta,5\n")
    expect run_command("run vote").stderr == "tally: stations.csv: GA01 is listed twice\n"
  })
}

test "a wrong sum is questioned, and the correction counts" {
  with_election(() => {
    drop_text("a", ama, "GA01 {wrong_sum}")
    worker = start_worker("--snapshot-every 5s")
    wait(10s)
    expect Peers.recipients() == [ama] and national() == "0|0|0|0"
    expect Peers.delivered.values()[0].text.contains("add up to 221, but TOTAL is 222")
    drop_text("b", ama, "GA01 {posted}")
    wait(10s)
    expect Peers.times.size == 1 and national() == "120|98|3|221"
    stop(worker)
  })
}

// Restarts the worker with one of the roster's files changed, and returns all that Esi was asked.
fn asked_around_change(text: Str, file: Str, contents: Str) -> List<Text> {
  with_election(() => {
    drop_text("a", esi, text)
    first = start_worker("--snapshot-every 5s")
    wait(4s)
    stop(first)
    write_file("vote/{file}", contents)
    second = start_worker("--snapshot-every 5s")
    wait(4s)
    stop(second)
  })

  expect Peers.times.size == Peers.delivered.size
  Peers.delivered.values().map(question => question.text)
}

test "a mistake that a corrected roster brings to light is asked about" {
  moved = sample.observers.replace("GA02", "GA01")
  asked = asked_around_change("GA01 ADO 1 BOA 1 REJ 1 TOTAL 4", "observers.csv", moved)
  expect asked.size == 2 and asked[1].contains("add up to 3, but TOTAL is 4")
}

test "after any change to the roster, she's asked just once about the problem that she then has" {
  text = each("hello", "GA01 ADO 1", "GA02 ADO 1", "GA02 ADO 450 BOA 0 REJ 0 TOTAL 450")
  candidates = "{sample.candidates}OWU,Yaa Owusu\n"
  stations = sample.stations.replace("400", "420")
  observers = sample.observers.replace("GA02", "GA01")
  (file, contents, roster) = each(
    ("candidates.csv", candidates, Election.read(candidates, sample.stations, sample.observers)),
    ("stations.csv", stations, Election.read(sample.candidates, stations, sample.observers)),
    ("observers.csv", observers, Election.read(sample.candidates, sample.stations, observers)),
  )

  var due = List<Text>()
  for in_force in [sample.small_election(), roster] {
    var count = Tally(in_force, Timing { part_wait: 3m, escalate_after: 30m })
    sample.deliver(edit count, 0, esi, text)
    if count.next_question(sample.minute(0)) is some(question) { due.push_unique(question.text) }
  }

  expect asked_around_change(text, file, contents) == due
}

test "a missing part is asked for only after the wait" {
  with_election(() => {
    drop_text("a", yaw, "AS01 1/2 ADO 5 BOA 6")
    worker = start_worker("--part-wait 20s")
    wait(19s)
    expect Peers.recipients().is_empty()
    wait(3s)
    expect Peers.recipients() == [yaw]
    stop(worker)
  })
}

test "questions keep their distance, even across a restart" {
  with_election(() => {
    for at, from in [yaw, ama, esi] { drop_text("{at}", from, "hello") }
    first = start_worker("--snapshot-every 5s")
    wait(2500ms)
    stop(first)
    second = start_worker("--snapshot-every 5s")
    wait(10s)
    expect Peers.recipients() == [yaw, ama, esi] and Peers.times.size == 3
    for at in 1..3 { expect Peers.times[at] - Peers.times[at - 1] >= 2s }
    stop(second)
  })
}

test "a broken gateway holds up only the questions, and each arrives once in the end" {
  fault = each(scenarios.PeerResponse.stall, :down, :status(401), :status(503), :late(1s))
  with_election(() => {
    set_peer("sms", fault)
    drop_text("a", esi, "hello")
    worker = start_worker("--snapshot-every 5s")
    wait(3s)
    drop_text("b", ama, "GA01 {posted}")
    wait(3s)
    expect national() == "120|98|3|221"
    set_peer("sms", :ok)
    wait(1m)
    expect Peers.recipients() == [esi]
    stop(worker)
  })
}

test "a gateway that asks for a pause gets one" {
  with_election(() => {
    busy = scenarios.Behavior { response: :status(429), headers: [("retry-after", "60")] }
    scenarios.set_peer_behavior("sms", busy)
    for from in [ama, esi] { drop_text(from, from, "hello") }
    worker = start_worker("--snapshot-every 5s")
    wait(3s)
    set_peer("sms", :ok)
    wait(55s)
    expect Peers.recipients().is_empty()
    wait(10s)
    expect Peers.recipients() == [esi, ama]
    stop(worker)
  })
}

test "the clerks get an undeliverable question at once, and an unanswered one later" {
  refusal = each(scenarios.PeerResponse.status(400), :status(422))
  with_election(() => {
    set_peer("sms", refusal)
    for from in [ama, esi] { drop_text(from, from, "hello") }
    worker = start_worker("--escalate-after 1m")
    wait(3s)
    set_peer("sms", :ok)
    wait(50s)
    expect calls() == ["Ama|undeliverable"] and Peers.recipients() == [esi]
    wait(15s)
    expect calls() == ["Ama|undeliverable", "Esi|unanswered"]
    stop(worker)
  })
}

test "a restart doesn't put off the clerks' call, or repeat the question" {
  with_election(() => {
    drop_text("a", esi, "hello")
    _ = start_worker("--escalate-after 1m")
    wait(40s)
    scenarios.power_loss()
    worker = start_worker("--escalate-after 1m")
    wait(17s)
    expect calls().is_empty()
    wait(10s)
    expect calls() == ["Esi|unanswered"] and Peers.times.size == 1
    stop(worker)
  })
}

test "a clock that's set back hides neither a correction nor a problem" {
  with_election(() => {
    drop_text("a", ama, "GA01 {posted}")
    drop_text("b", esi, "hello")
    worker = start_worker("--escalate-after 1m")
    wait(10s)
    sent = now()
    scenarios.move_clock(-24h)
    correction = Sms { from: ama, sent, text: "GA01 {swapped}" }
    drop_texts("c", [correction])
    wait(1m)
    stop(worker)
    expect (national(), calls()) == ("98|120|3|221", ["Esi|unanswered"])
  })
}

test "a clerk settles a conflict, and can take the station out again" {
  with_election(() => {
    drop_text("a", ama, "GA01 {posted}")
    drop_text("b", kofi, "GA01 {swapped}")
    worker = start_worker("--snapshot-every 5s")
    wait(7s)
    expect calls() == ["Ama|conflict", "Kofi|conflict"] and national() == "0|0|0|0"

    expect run_command("confirm vote GA01 \"{swapped}\" --clerk Efua").stdout
      == "The ruling on GA01 is saved for the worker.\n"
    wait(7s)
    expect calls().is_empty() and national() == "98|120|3|221"

    exclude("GA01")
    wait(7s)
    expect calls().is_empty() and national() == "0|0|0|0"
    stop(worker)
  })
}

test "a text and a ruling that come back after a crash don't undo their corrections" {
  sent = Moment.epoch() + 123_456us
  text = Sms { from: ama, sent, text: "GA01 {posted}" }
  correction = Sms { from: ama, sent, text: "GA01 {swapped}" }
  ruling = Ruling { station: "GA02", verdict: :exclude, clerk: "Efua", made: sent }
  with_election(() => {
    drop_texts("a", [text, correction])
    drop_ruling("0", ruling)
    confirm("GA02", swapped)
    _ = start_worker("--snapshot-every 5s")
    wait(2s)
    scenarios.power_loss()

    drop_texts("z", [text])
    drop_ruling("z", ruling)
    worker = start_worker("--snapshot-every 5s")
    wait(2s)
    stop(worker)
    expect national() == "196|240|6|442"
    expect read_file("vote/inbox/z") is none and read_file("vote/rulings/z") is none
  })
}

test "rulings that wait for the worker are taken in the order that they were made" {
  with_election(() => {
    for votes in 1..=20 {
      figures = "ADO {votes} BOA 0 REJ 0 TOTAL {votes}"
      confirm("GA01", figures)
    }

    worker = start_worker("--snapshot-every 5s")
    wait(2s)
    stop(worker)
    expect national() == "20|0|0|20"
  })
}

test "an old ruling that's put back doesn't undo a newer one" {
  old_ruling = Ruling { station: "GA01", verdict: :exclude, clerk: "Efua", made: Moment.epoch() }
  with_election(() => {
    confirm("GA01", swapped)
    worker = start_worker("--snapshot-every 5s")
    wait(2s)
    drop_ruling("mended", old_ruling)
    wait(2s)
    stop(worker)
    expect national() == "98|120|3|221"
    expect worker.stderr().contains("ignored a ruling on GA01 by Efua")
  })
}

test "a clerk's slip is refused on the spot" {
  with_election(() => {
    expect run_command("confirm vote GA01 \"{wrong_sum}\" --clerk Efua")
      == scenarios.CommandResult {
        exit_code: 1,
        stderr: "tally: The votes and REJ add up to 221, but TOTAL is 222, so nothing was saved\n",
      }

    expect run_command("exclude vote XX01 --clerk Efua").stderr.contains("no station XX01")
    expect run_command("exclude vote GA01").exit_code == 2
    expect scenarios.count_writes_containing("Efua") == 0
  })
}

test "whatever fails while everyone works at once, nothing is lost or counted twice" {
  set_time_limit(120s)
  with_election(() => {
    drop_text("a", yaw, "AS01 1/2 ADO 500 BOA 0")
    drop_text("b", yaw, "AS01 2/2 REJ 0 TOTAL 500")
    drop_text("c", esi, "GA02 ADO 1 BOA 1 REJ 1 TOTAL 4")
    confirm("GA01", swapped)

    simulate(() => {
      shaken = start_worker("--snapshot-every 5s")
      wait(3s)
      shaken.signal(:term)
      _ = shaken.wait_for_exit(1m)
    })

    worker = start_worker()
    wait(40s)
    stop(worker)
    expect national() == "598|120|3|721" and Peers.recipients() == [esi]
  })
}

test "two clerks and an observer can all act at once" {
  with_election(() => {
    worker = start_worker("--snapshot-every 5s")
    simulate(only: [], () => {
      _ = tasks.all(
        () => confirm("GA01", swapped),
        () => confirm("GA02", swapped),
        () => drop_text("a", yaw, "AS01 ADO 500 BOA 0 REJ 0 TOTAL 500"),
      )
      wait(3s)
    })

    expect scenarios.becomes_true(30s, () => national() == "696|240|6|942")
    stop(worker)

    // The journal has to tell the same story.
    restarted = start_worker("--snapshot-every 5s")
    wait(1s)
    stop(restarted)
    expect national() == "696|240|6|942"
  })
}

test "a signal while it's starting isn't an error" {
  with_election(() => {
    scenarios.set_disk_fault(:slow(2s))
    worker = start_worker("--snapshot-every 5s")
    wait(1s)
    stop(worker)
    expect worker.stderr() == ""
  })
}

const larger = "ADO 220 BOA 98 REJ 3 TOTAL 321"

test "a clerk sees the good report that her ruling will overrule" {
  with_one_station(() => {
    worker = start_and_wait()
    report_and_wait(kofi, posted)
    report_and_wait(ama, wrong_sum)
    expect national() == "120|98|3|221"
    expect published("calls.csv").lines().first() == calls_heading

    mistake = "The votes and REJ add up to 221, but TOTAL is 222"
    expect calls(call_details) == ["Ama|unanswered|{mistake}||Kofi: {posted}"]

    confirm_and_wait(swapped)
    expect national() == "98|120|3|221" and calls().is_empty()
    stop(worker)
  })
}

test "each row of a conflict has the other observers' reports, in the roster's order" {
  with_one_station(() => {
    write_file("vote/observers.csv", "{kofi_and_ama}{yaw},Yaw,GA01\n")
    worker = start_and_wait()
    report_and_wait(ama, swapped)
    report_and_wait(kofi, posted)
    expect calls(call_details) == [
      "Kofi|conflict||{posted}|Ama: {swapped}",
      "Ama|conflict||{swapped}|Kofi: {posted}",
      "Yaw|conflict|||Kofi: {posted}; Ama: {swapped}",
    ]
    stop(worker)
  })
}

// Kofi's texts arrive two seconds apart, each dated that far ahead. The swapped figures have to
// count, before a restart and after it.
fn expect_swapped_counts(texts: [(Str, Duration)]) {
  with_one_station(() => {
    worker = start_and_wait()
    for (figures, ahead) in texts {
      drop_text("text", kofi, "GA01 {figures}", ahead)
      wait(2s)
    }

    stop(worker)
    expect national() == "98|120|3|221" and calls().is_empty()

    // By now, every date has passed.
    wait(2h)
    stop(start_and_wait())
    expect national() == "98|120|3|221" and calls().is_empty()
  })
}

test "a slow clock doesn't let a held-up report undo its correction" {
  expect_swapped_counts([(swapped, 110s), (posted, 50s)])
}

test "a report that's dated an hour ahead is still replaced by its correction" {
  expect_swapped_counts([(posted, 1h), (swapped, 0s)])
}

fn restart_with_register(worker: HostProcess, voters: Int) -> HostProcess {
  stop(worker)
  write_file("vote/stations.csv", just_ga01(voters))
  start_and_wait()
}

const over_register = "The ruling fails: TOTAL is 321, but only 300 voters are registered"

test "an overruled report doesn't come back when the clerk's figures stop passing" {
  with_one_station(() => {
    first = start_and_wait()
    report_and_wait(kofi, posted)
    confirm_and_wait(larger)
    second = restart_with_register(first, 300)
    expect_disputed(300)
    expect calls(call_details)
      == ["Kofi|conflict|{over_register}||", "Ama|conflict|{over_register}||"]

    expect second.stderr().contains("a ruling on GA01 by Efua fails")

    report_and_wait(ama, swapped)
    expect_disputed(300)
    expect calls(call_details) == [
      "Kofi|conflict|{over_register}||Ama: {swapped}",
      "Ama|conflict|{over_register}|{swapped}|",
    ]

    confirm_and_wait(swapped)
    expect national() == "98|120|3|221" and calls().is_empty()
    stop(second)
  })
}

test "a ruling that stops passing doesn't revive an earlier one, and counts once it passes again" {
  with_one_station(() => {
    first = start_and_wait()
    confirm_and_wait(posted)
    confirm_and_wait(larger)
    second = restart_with_register(first, 300)
    expect_disputed(300)
    third = restart_with_register(second, 500)
    expect national() == "220|98|3|321" and calls().is_empty()
    stop(third)
  })
}

test "a byte-order mark doesn't lose the first text or ruling of a file" {
  sent = Moment.epoch()
  (file, line) = each(
    ("inbox/marked", json.encode(Sms { from: kofi, sent, text: "GA01 {posted}" })),
    (
      "rulings/marked",
      json.encode(Ruling { station: "GA01", verdict: :confirm(posted), clerk: "Efua", made: sent }),
    ),
  )

  with_one_station(() => {
    write_file("vote/{file}", "\u{feff}{line}\n")
    worker = start_and_wait()
    stop(worker)
    expect national() == "120|98|3|221"

    // Whatever goes to rejected/ is logged.
    expect read_file("vote/{file}") is none and worker.stderr() == ""
  })
}

test "files that wait together are read in the order that they were written" {
  (first_ahead, second_ahead) = each((0m, 0m), (60m, 62m))
  with_one_station(() => {
    first = Sms { from: kofi, sent: now() + first_ahead, text: "GA01 {posted}" }
    second = Sms { from: kofi, sent: now() + second_ahead, text: "GA01 {swapped}" }
    drop_texts("9.jsonl", [first])
    wait(2s)
    drop_texts("10.jsonl", [second])
    stop(start_and_wait())
    expect national() == "98|120|3|221"
  })
}

test "a report that comes again from another spelling of his number doesn't undo its correction" {
  with_one_station(() => {
    worker = start_and_wait()
    for (from, figures) in [("0240000002", posted), ("0240000002", swapped), (kofi, posted)] {
      drop_texts("text", [Sms { from, sent: Moment.epoch(), text: "GA01 {figures}" }])
      wait(3s)
    }

    stop(worker)
    expect national() == "98|120|3|221" and calls().is_empty()
  })
}

// An earlier version took the second text for a new one, and so gave Ama's question the id 3.
test "a question in an older journal isn't asked again because of a duplicate before it" {
  texts = [(kofi, "GA01 {posted}"), ("0240000002", "GA01 {posted}"), (ama, "hello")].map(
    ((from, text)) => json.encode(events.Event.text(Sms { from, sent: Moment.epoch(), text }))
  )

  attempt = `{"type":"attempt","to":"+233240000001","question":3,"delivery":"sent"}`
  with_one_station(() => {
    for at, line in [texts.join(","), attempt] {
      write_file(
        "vote/journal/00000000{at + 1}.json",
        `{"at":"1970-01-01T00:00:00Z","events":[` + line + "]\}",
      )
    }

    stop(start_and_wait())
    expect calls() == ["Ama|unanswered"] and Peers.times.is_empty()
  })
}

test "after the clock is set back, a clerk's correction still replaces her ruling" {
  (is_first_taken, lull) = (each(false, true), each(0m, 10m))
  with_one_station(() => {
    confirm_and_wait(posted)
    if is_first_taken { stop(start_and_wait()) }
    scenarios.move_clock(-5m)
    confirm_and_wait(swapped)
    wait(lull)
    stop(start_and_wait())
    expect national() == "98|120|3|221"
  })
}

test "after the clock is set back, a ruling doesn't swallow a later report" {
  with_election(() => {
    confirm_and_wait(posted)
    for _ in 0..40 { exclude("GA02") }

    scenarios.move_clock(-5m)
    drop_text("a", ama, "GA01 {swapped}")
    stop(start_and_wait())
    expect national() == "120|98|3|221" and calls() == ["Ama|conflict", "Kofi|conflict"]
  })
}

test "after the clock is set back, a ruling still ends a conflict" {
  with_one_station(() => {
    _ = start_and_wait()
    report_and_wait(kofi, posted)
    report_and_wait(ama, swapped)
    scenarios.move_clock(-5m)
    confirm_and_wait(posted)
    expect national() == "120|98|3|221" and calls().is_empty()
  })
}

test "a region has one row, however its name is spelled" {
  (first, second, name) = each(("Ɔti", "ɔti", "Ɔti"), ("Accra\u{a0}", "Accra", "Accra"))
  with_one_station(() => {
    write_file(
      "vote/stations.csv",
      "station,region,registered\nGA01,{first},900\nAS01,{second},600\n",
    )
    drop_text("a", kofi, "GA01 {posted}")
    stop(start_and_wait())
    expect totals("region coverage stations voters_missing")
      == ["{name}|50.0%|2|600", "National|50.0%|2|600"]
  })
}

test "a region that's blank or the nation's name is refused, whatever spaces it has" {
  region = each("National\u{a0}", "\u{a0}")
  with_one_station(() => {
    write_file(
      "vote/stations.csv",
      "station,region,registered\nGA01,Accra,900\nAS01,{region},600\n",
    )
    expect run_command("exclude vote GA01 --clerk Efua") == scenarios.CommandResult {
      exit_code: 1,
      stderr: "tally: stations.csv: AS01 needs a region\n",
    }
  })
}
