// How the inbox is read: the order of texts, their dates, and duplicates.
import json
import server/scenarios { Peers, read_file, wait, write_file }
import ../events { Ruling, Sms }
import ../sample { kofi, posted, swapped }
import ./ga01 { start_and_wait, with_one_station }
import ./machine { FakeGateway, calls, drop_text, drop_texts, national, now, stop }

with scenarios, Peers = FakeGateway {}

// Kofi's texts arrive two seconds apart, each dated that far ahead. The swapped figures have to
// count, before a restart and after it.
fn expect_swapped_counts(texts: [(Str, Duration)]) {
  with_one_station(() => {
    worker = start_and_wait()
    for (figures, ahead) in texts {
      drop_text("text", kofi, "GA01 {figures}", ahead)
      wait(2s)
    }

    stop(worker)
    expect national() == "98|120|3|221" and calls().is_empty()

    // By now, every date has passed.
    wait(2h)
    stop(start_and_wait())
    expect national() == "98|120|3|221" and calls().is_empty()
  })
}

test "files that wait together are read in the order that they were written" {
  (first_ahead, second_ahead) = each((0m, 0m), (60m, 62m))
  with_one_station(() => {
    first = Sms { from: kofi, sent: now() + first_ahead, text: "GA01 {posted}" }
    second = Sms { from: kofi, sent: now() + second_ahead, text: "GA01 {swapped}" }
    drop_texts("9.jsonl", [first])
    wait(2s)
    drop_texts("10.jsonl", [second])
    stop(start_and_wait())
    expect national() == "98|120|3|221"
  })
}

test "a slow clock doesn't let a held-up report undo its correction" {
  expect_swapped_counts([(swapped, 110s), (posted, 50s)])
}

test "a report that's dated an hour ahead is still replaced by its correction" {
  expect_swapped_counts([(posted, 1h), (swapped, 0s)])
}

test "a report that comes again from another spelling of his number doesn't undo its correction" {
  with_one_station(() => {
    worker = start_and_wait()
    for (from, figures) in [("0240000002", posted), ("0240000002", swapped), (kofi, posted)] {
      drop_texts("text", [Sms { from, sent: Moment.epoch(), text: "GA01 {figures}" }])
      wait(3s)
    }

    stop(worker)
    expect national() == "98|120|3|221" and calls().is_empty()
  })
}

test "a byte-order mark doesn't lose the first text or ruling of a file" {
  sent = Moment.epoch()
  (file, line) = each(
    ("inbox/marked", json.encode(Sms { from: kofi, sent, text: "GA01 {posted}" })),
    (
      "rulings/marked",
      json.encode(Ruling { station: "GA01", verdict: :confirm(posted), clerk: "Efua", made: sent }),
    ),
  )

  with_one_station(() => {
    write_file("vote/{file}", "\u{feff}{line}\n")
    worker = start_and_wait()
    stop(worker)
    expect national() == "120|98|3|221"

    // Whatever goes to rejected/ is logged.
    expect read_file("vote/{file}") is none and worker.stderr() == ""
  })
}
