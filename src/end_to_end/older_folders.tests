// A folder that an earlier version left still opens, and means what it did.
import json
import server/scenarios { Peers, write_file }
import ../events { Sms }
import ../sample { ama, kofi, posted }
import ./ga01 { start_and_wait, with_one_station }
import ./machine { FakeGateway, calls, stop }

with scenarios, Peers = FakeGateway {}

// An earlier version took the second text for a new one, and so gave Ama's question the id 3.
test "a question in an older journal isn't asked again because of a duplicate before it" {
  texts = [(kofi, "GA01 {posted}"), ("0240000002", "GA01 {posted}"), (ama, "hello")].map(
    ((from, text)) => json.encode(events.Event.text(Sms { from, sent: Moment.epoch(), text }))
  )

  attempt = `{"type":"attempt","to":"+233240000001","question":3,"delivery":"sent"}`
  with_one_station(() => {
    for at, line in [texts.join(","), attempt] {
      write_file(
        "vote/journal/00000000{at + 1}.json",
        `{"at":"1970-01-01T00:00:00Z","events":[` + line + "]\}",
      )
    }

    stop(start_and_wait())
    expect calls() == ["Ama|unanswered"] and Peers.times.is_empty()
  })
}
