// When an observer is texted. channel.tests tries the pace over generated replies and restarts.
import server/scenarios { Peers, set_peer, wait }
import ../sample { ama, esi, posted, wrong_sum, yaw }
import ./machine { FakeGateway, drop_text, national, start_worker, stop, with_election }

with scenarios, Peers = FakeGateway {}

test "a wrong sum is questioned, and the correction counts" {
  with_election(() => {
    drop_text("a", ama, "GA01 {wrong_sum}")
    worker = start_worker("--snapshot-every 5s")
    wait(10s)
    expect Peers.recipients() == [ama] and national() == "0|0|0|0"
    expect Peers.delivered.values()[0].text.contains("add up to 221, but TOTAL is 222")
    drop_text("b", ama, "GA01 {posted}")
    wait(10s)
    expect Peers.times.size == 1 and national() == "120|98|3|221"
    stop(worker)
  })
}

test "a missing part is asked for only after the wait" {
  with_election(() => {
    drop_text("a", yaw, "AS01 1/2 ADO 5 BOA 6")
    worker = start_worker("--part-wait 20s")
    wait(19s)
    expect Peers.recipients().is_empty()
    wait(3s)
    expect Peers.recipients() == [yaw]
    stop(worker)
  })
}

test "questions keep their distance, even across a restart" {
  with_election(() => {
    for at, from in [yaw, ama, esi] { drop_text("{at}", from, "hello") }
    first = start_worker("--snapshot-every 5s")
    wait(2500ms)
    stop(first)
    second = start_worker("--snapshot-every 5s")
    wait(10s)
    expect Peers.recipients() == [yaw, ama, esi] and Peers.times.size == 3
    for at in 1..3 { expect Peers.times[at] - Peers.times[at - 1] >= 2s }
    stop(second)
  })
}

test "a broken gateway holds up only the questions, and each arrives once in the end" {
  fault = each(scenarios.PeerResponse.stall, :down, :status(401), :status(503), :late(1s))
  with_election(() => {
    set_peer("sms", fault)
    drop_text("a", esi, "hello")
    worker = start_worker("--snapshot-every 5s")
    wait(3s)
    drop_text("b", ama, "GA01 {posted}")
    wait(3s)
    expect national() == "120|98|3|221"
    set_peer("sms", :ok)
    wait(1m)
    expect Peers.recipients() == [esi]
    stop(worker)
  })
}

test "a gateway that asks for a pause gets one" {
  with_election(() => {
    busy = scenarios.Behavior { response: :status(429), headers: [("retry-after", "60")] }
    scenarios.set_peer_behavior("sms", busy)
    for from in [ama, esi] { drop_text(from, from, "hello") }
    worker = start_worker("--snapshot-every 5s")
    wait(3s)
    set_peer("sms", :ok)
    wait(55s)
    expect Peers.recipients().is_empty()
    wait(10s)
    expect Peers.recipients() == [esi, ama]
    stop(worker)
  })
}
