// When a missing part needn't be chased, since all that she has sent agrees with what counts.
import server/scenarios { HostProcess, Peers, set_peer, wait }
import ../events { Sms }
import ../sample { ama, kofi, posted, swapped }
import ./ga01 { confirm_and_wait, expect_disputed, report_and_wait, time_to_list, with_one_station }
import ./machine {
  Delivered, FakeGateway, calls, drop_text, drop_texts, exclude, kill, national, now, start_worker,
  stop,
}

with scenarios, Peers = FakeGateway {}

const first_half = "1/2 ADO 120 BOA 98"
const other_first_half = "1/2 ADO 98 BOA 120"
const second_half = "2/2 REJ 3 TOTAL 221"

const ask_for_second_half = Delivered {
  to: ama,
  text: "GA01: Still missing 2/2. Please send each missing part.",
}

fn start_chasing(part_wait: Str = "1s") -> HostProcess {
  start_worker("--snapshot-every 1s --part-wait {part_wait} --escalate-after 1s")
}

fn while_chasing(part_wait: Str = "1s", scene: fn(HostProcess)) {
  with_one_station(900, () => scene(start_chasing(part_wait)))
}

// Kofi's report counts, and Ama's first part agrees with it.
fn with_covered_part(scene: fn(HostProcess)) {
  while_chasing(worker => {
    report_and_wait(kofi, posted)
    report_and_wait(ama, first_half)
    expect national() == "120|98|3|221" and calls().is_empty() and Peers.times.is_empty()
    scene(worker)
  })
}

fn expect_ama_chased(question: Delivered) {
  expect Peers.delivered.values() == [question] and Peers.times.size == 1
  expect calls() == ["Ama|unanswered"]
}

// How an attempt to text her ends. The last two leave the worker waiting for the reply.
table AttemptEnding | response: scenarios.PeerResponse | may_reach_her: Bool {
  accepted          | :ok                              | true
  refused           | :status(400)                     | false
  overloaded        | :status(503)                     | false
  unreachable       | :down                            | false
  dropped           | :drop                            | true
  timed_out         | :stall                           | true
  killed            | :stall                           | true
  power_cut         | :stall                           | true
}

test "a covered problem isn't chased, even after a kill" {
  with_covered_part(worker => {
    kill(worker)
    restarted = start_chasing()
    wait(7s)
    stop(restarted)
    expect national() == "120|98|3|221" and calls().is_empty() and Peers.times.is_empty()
  })
}

test "a clerk's figures cover a missing part" {
  while_chasing(_ => {
    confirm_and_wait(posted)
    report_and_wait(ama, first_half)
    expect national() == "120|98|3|221" and calls().is_empty() and Peers.times.is_empty()
  })
}

test "her row goes when a colleague's report covers her problem" {
  while_chasing("1h", _ => {
    report_and_wait(ama, first_half)
    expect calls() == ["Ama|not_texted"]
    report_and_wait(kofi, posted)
    expect calls().is_empty() and Peers.times.is_empty()
  })
}

test "a reply that's ignored doesn't keep a missing part from being covered" {
  while_chasing(_ => {
    report_and_wait(kofi, posted)
    drop_text("reply", ama, "OK")
    wait(3s)
    report_and_wait(ama, first_half)
    expect national() == "120|98|3|221" and calls().is_empty() and Peers.times.is_empty()
  })
}

test "a covered part is kept, and joined with the rest" {
  with_covered_part(_ => {
    report_and_wait(ama, "2/2 REJ 4 TOTAL 222")
    expect_disputed(900)
    expect calls() == ["Kofi|conflict", "Ama|conflict"] and Peers.times.is_empty()
  })
}

test "a part that differs is chased, and so is a short report with no part number" {
  ask_for_figures = Delivered {
    to: ama,
    text: "GA01: No figure for REJ, TOTAL. Please resend the whole report, with any zeros.",
  }

  (text, question) =
    each(("1/2 ADO 98 BOA 120", ask_for_second_half), ("ADO 120 BOA 98", ask_for_figures))
  while_chasing(_ => {
    report_and_wait(kofi, posted)
    report_and_wait(ama, text)
    expect_ama_chased(question)
  })
}

test "a missing part is chased if any earlier text of hers was unreadable or differed" {
  evenings: List<(List<List<Text>>, Text)> = [
    ([["GAO1 {other_first_half}"], ["GA01 {second_half}"]], "1/2"),
    ([["GA01 {other_first_half}", "GA01 2/2 REJ 3 TOTAL 212", "GA01 {second_half}"]], "1/2"),
    ([["GA01 {other_first_half}"], ["GA01 2/3 REJ 3 TOTAL 221"]], "1/3, 3/3"),
    ([["GA01 ADO 120 BOA 98 REJ 40 TOTAL 259"], ["GA01 {first_half}"]], "2/2"),
  ]
  (files, missing) = each(evenings)
  while_chasing(_ => {
    report_and_wait(kofi, posted)
    for texts in files {
      drop_texts("texts", List.filled_by(texts.size, at => Sms {
        from: ama,
        sent: now() + 1ms * at,
        text: texts[at],
      }))

      wait(time_to_list)
    }

    expect national() == "120|98|3|221" and calls() == ["Ama|unanswered"]
    expect Peers.delivered.values().last() == Delivered {
      to: ama,
      text: "GA01: Still missing {missing}. Please send each missing part.",
    }
  })
}

test "a missing part is chased once her colleague corrects his figures" {
  with_covered_part(_ => {
    report_and_wait(kofi, swapped)
    expect national() == "98|120|3|221"
    expect_ama_chased(ask_for_second_half)
  })
}

test "a missing part is chased at a station that's excluded" {
  while_chasing(_ => {
    exclude("GA01")
    wait(3s)
    report_and_wait(ama, first_half)
    expect_ama_chased(ask_for_second_half)
  })
}

test "a question that had gone out before it was covered stays with the clerks" {
  while_chasing(_ => {
    report_and_wait(ama, first_half)
    report_and_wait(kofi, posted)
    expect_ama_chased(ask_for_second_half)
  })
}

test "once she's been asked, she's listed until she has no problem, whatever is missing" {
  while_chasing(_ => {
    report_and_wait(ama, "1/3 ADO 120")
    report_and_wait(kofi, posted)
    report_and_wait(ama, "2/3 BOA 98")
    expect_ama_chased(Delivered {
      to: ama,
      text: "GA01: Still missing 2/3, 3/3. Please send each missing part.",
    })

    report_and_wait(ama, "3/3 REJ 3 TOTAL 221")
    expect calls().is_empty() and Peers.times.size == 1
  })
}

test "a question stays with the clerks if the worker is killed before the gateway replies" {
  while_chasing(worker => {
    Peers.delay = 8s
    drop_text("a", ama, "GA01 {first_half}")
    expect scenarios.becomes_true(10s, () => Peers.times.size == 1)
    drop_text("b", kofi, "GA01 {posted}")
    wait(3s)
    kill(worker)
    _ = start_chasing()
    wait(1m)
    expect_ama_chased(ask_for_second_half)
  })
}

test "a covered problem is listed exactly if any question may have reached her" {
  set_time_limit(120s)
  endings = [each(AttemptEnding.all), each(AttemptEnding.all)]
  while_chasing(first => {
    var worker = first
    for at, ending in endings {
      set_peer("sms", ending.response)
      report_and_wait(ama, ["1/3 ADO 120", "2/3 BOA 98"][at])
      set_peer("sms", :status(503), optional: true)
      if ending is :killed { worker.signal(:kill) }
      if ending is :power_cut { scenarios.power_loss() }
      if worker.wait_for_exit(10s) is not none { worker = start_chasing() }
    }

    report_and_wait(kofi, posted)
    set_peer("sms", :ok, optional: true)
    texted = Peers.times.size
    wait(1m)
    expect Peers.times.size == texted
    expect calls()
      == if endings.any(ending => ending.may_reach_her) { ["Ama|unanswered"] } else { List() }
  })
}
