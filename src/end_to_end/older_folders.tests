// A folder that an earlier version left still opens, and means what it did. The journals here are
// spelled out, so that they don't change with the program's types.
import server/scenarios { Peers, write_file }
import ../sample { posted }
import ./ga01 { start_and_wait, with_one_station }
import ./machine { FakeGateway, calls, stop, with_election }

with scenarios, Peers = FakeGateway {}

// Each event gets a batch of its own.
fn write_journal(events: [Str]) {
  for at, event in events {
    batch = `{"at":"DATE","events":[EVENT]}`
      .replace("EVENT", event)
      .replace("DATE", "1970-01-01T00:00:00Z")
      .replace("POSTED", posted)
    write_file("vote/journal/{(at + 1).zero_pad(9)}.json", batch)
  }
}

// An earlier version took the second text for a new one, and so gave Ama's question the id 3.
test "a question in an older journal isn't asked again because of a duplicate before it" {
  with_one_station(() => {
    write_journal([
      `{"type":"text","from":"+233240000002","sent":"DATE","text":"GA01 POSTED"}`,
      `{"type":"text","from":"0240000002","sent":"DATE","text":"GA01 POSTED"}`,
      `{"type":"text","from":"+233240000001","sent":"DATE","text":"hello"}`,
      `{"type":"attempt","to":"+233240000001","question":3,"delivery":"sent"}`,
    ])
    stop(start_and_wait())
    expect calls() == ["Ama|unanswered"] and Peers.times.is_empty()
  })
}

// An id counts every text and ruling up to its own, apart from exact copies.
test "a question that had failed goes out under the key that it had" {
  with_election(() => {
    write_journal([
      `{"type":"text","from":"MTN","sent":"DATE","text":"Top up"}`,
      `{"type":"text","from":"MTN","sent":"DATE","text":"Top up"}`,
      `{"type":"text","from":"mtn","sent":"DATE","text":"Top up"}`,
      `{"type":"text","from":"0209999999","sent":"DATE","text":"hello"}`,
      `{"type":"text","from":"233209999999","sent":"DATE","text":"hello"}`,
      `{"type":"text","from":"233209999999","sent":"DATE","text":"hello"}`,
      `{"type":"ruling","station":"XX01","verdict":"exclude","clerk":"Efua","made":"DATE"}`,
      `{"type":"ruling","station":"XX01","verdict":"exclude","clerk":"Efua","made":"DATE"}`,
      `{"type":"text","from":"0240000001","sent":"DATE","text":"hello"}`,
      `{"type":"sending","to":"+233240000001"}`,
      `{"type":"attempt","to":"+233240000001","question":6,"delivery":"waiting","is_in_doubt":true}`,
      `{"type":"text","from":"0240000003","sent":"DATE","text":"hello"}`,
    ])
    stop(start_and_wait())
    expect Peers.delivered.keys() == ["0-7-233240000003-41919953", "0-6-233240000001-2668671879"]
  })
}
