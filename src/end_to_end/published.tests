// What the worker publishes: the snapshots, and the clerks' call list.
import server/scenarios { Peers, read_file, set_peer, wait, write_file }
import ../events { Sms }
import ../sample { ama, esi, kofi, posted, swapped, wrong_sum, yaw }
import ./ga01 { confirm_and_wait, kofi_and_ama, report_and_wait, start_and_wait, with_one_station }
import ./machine {
  FakeGateway, call_details, calls, calls_heading, cells, drop_text, drop_texts, national, now,
  published, start_worker, stop, with_election,
}

with scenarios, Peers = FakeGateway {}

test "texts become regular snapshots" {
  with_election(() => {
    worker = start_worker("--snapshot-every 5s")
    wait(1s)
    expect national() == "0|0|0|0"
    drop_text("a", ama, "GA01 {posted}")
    drop_text("b", esi, "GA02 ADO 1 BOA 1 REJ 1 TOTAL 4")
    drop_text("c", "0209999999", "NR01 ADO 1 BOA 1 REJ 1 TOTAL 3")
    wait(6s)
    expect national() == "120|98|3|221" and read_file("vote/inbox/a") is none
    expect worker.stderr().contains("0209999999")
    stop(worker)
  })
}

test "each snapshot is kept under its time" {
  with_election(() => {
    worker = start_worker("--snapshot-every 5s")
    wait(1s)
    first = published("totals.csv")
    drop_text("a", ama, "GA01 {posted}")
    wait(6s)
    stop(worker)
    latest = published("totals.csv")
    expect first != latest
    for snapshot in [first, latest] {
      as_of = cells(snapshot, "as_of")[0].replace(":", "")
      expect published("snapshots/{as_of}.csv") == snapshot
    }
  })
}

test "the clerks get an undeliverable question at once, and an unanswered one later" {
  refusal = each(scenarios.PeerResponse.status(400), :status(422))
  with_election(() => {
    set_peer("sms", refusal)
    for from in [ama, esi] { drop_text(from, from, "hello") }
    worker = start_worker("--escalate-after 1m")
    wait(3s)
    set_peer("sms", :ok)
    wait(50s)
    expect calls() == ["Ama|undeliverable"] and Peers.recipients() == [esi]
    wait(15s)
    expect calls() == ["Ama|undeliverable", "Esi|unanswered"]
    stop(worker)
  })
}

test "a clock that's set back hides neither a correction nor a problem" {
  with_election(() => {
    drop_text("a", ama, "GA01 {posted}")
    drop_text("b", esi, "hello")
    worker = start_worker("--escalate-after 1m")
    wait(10s)
    sent = now()
    scenarios.move_clock(-24h)
    correction = Sms { from: ama, sent, text: "GA01 {swapped}" }
    drop_texts("c", [correction])
    wait(1m)
    stop(worker)
    expect (national(), calls()) == ("98|120|3|221", ["Esi|unanswered"])
  })
}

test "a clerk sees the good report that her ruling will overrule" {
  with_one_station(() => {
    worker = start_and_wait()
    report_and_wait(kofi, posted)
    report_and_wait(ama, wrong_sum)
    expect national() == "120|98|3|221"
    expect published("calls.csv").lines().first() == calls_heading

    mistake = "The votes and REJ add up to 221, but TOTAL is 222"
    expect calls(call_details) == ["Ama|unanswered|{mistake}||Kofi: {posted}"]

    confirm_and_wait(swapped)
    expect national() == "98|120|3|221" and calls().is_empty()
    stop(worker)
  })
}

test "each row of a conflict has the other observers' reports, in the roster's order" {
  with_one_station(() => {
    write_file("vote/observers.csv", "{kofi_and_ama}{yaw},Yaw,GA01\n")
    worker = start_and_wait()
    report_and_wait(ama, swapped)
    report_and_wait(kofi, posted)
    expect calls(call_details) == [
      "Kofi|conflict||{posted}|Ama: {swapped}",
      "Ama|conflict||{swapped}|Kofi: {posted}",
      "Yaw|conflict|||Kofi: {posted}; Ama: {swapped}",
    ]
    stop(worker)
  })
}
