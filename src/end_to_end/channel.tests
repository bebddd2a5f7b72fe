// The pace of the questions, against a gateway that enforces its limits.
import time
import server/scenarios { FakeResponse, HostProcess, PeerRequest, Peers, wait }
import ../events { Sms }
import ../sample { ama, esi, kofi, minute, yaw }
import ./machine { drop_texts, kill, start_worker, stop, with_election }

table Status | code: Int {
  busy       | 429
  accepted   | 202
  overloaded | 503
  broken     | 500
  refused    | 400
  forbidden  | 401
}

type Seconds = Int where 1 <= it <= 20

// `is_dated` gives Retry-After as a date, and `is_slow` holds the reply back for three seconds.
data Reply { status: Status, retry_after: Seconds?, is_dated: Bool, is_slow: Bool }

// It gives the `replies` in turn, and then accepts every text.
shared type StrictGateway {
  gap: Duration = 0s,
  replies: List<Reply> = [],
  times: List<Moment> = [],
  replied: Moment = Moment.epoch(),
  quiet_until: Moment = Moment.epoch(),
  finished: Set<Text> = Set(),
}

StrictGateway is Peers {
  fn respond(edit self, request: PeerRequest) -> FakeResponse {
    if @times.last() is some(previous) { expect request.at - previous >= @gap }
    expect request.at >= @quiet_until

    reply = copy @replies.get(@times.size)
      else Reply { status: :accepted, retry_after: none, is_dated: false, is_slow: false }
    delay = if reply.is_slow { 3s } else { 0s }
    @times.push(request.at)
    @replied = request.at + delay
    if reply.status is :accepted | :refused { @finished.add(request.text_at("to")) }

    var response = FakeResponse { status: reply.status.code, delay_ms: delay.ms() }
    seconds = reply.retry_after else return response
    @quiet_until = @replied + 1s * seconds
    if reply.is_dated { @quiet_until = Moment.from_seconds(@quiet_until.seconds()) }
    header = if reply.is_dated { time.format_http(@quiet_until) } else { "{seconds}" }
    response.headers.push(("retry-after", header))
    response
  }
}

with scenarios, Peers = StrictGateway {}

type Ending = signal | kill | power_cut

fn end(worker: HostProcess, ending: Ending) {
  match ending {
    :signal => return stop(worker)
    :kill => kill(worker)
    :power_cut => scenarios.power_loss()
  }

  if scenarios.checkpoint().at <= (Peers.replied + 10ms).ms() {
    // No worker can obey a reply that it didn't live to hear and save.
    Peers.quiet_until = Moment.epoch()
  }
}

// Four observers need a question. The worker is restarted after each of the `runs`.
fn play(gap: Seconds, replies: [Reply], runs: [(Seconds, Ending)]) {
  texts = [ama, kofi, esi, yaw].map(from => Sms { from, sent: minute(0), text: "?" })
  Peers.gap = 1s * gap
  Peers.replies = replies
  with_election(() => {
    drop_texts("texts", texts)
    options = "--text-gap {gap}s"
    for (length, ending) in runs {
      worker = start_worker(options)
      wait(1s * length + 500ms)
      end(worker, ending)
    }

    worker = start_worker(options)
    wait(1s)  // Even with nothing left to ask, it has to be running before it's signaled.
    expect scenarios.becomes_true(5m, () => Peers.finished.size == 4)
    end(worker, :signal)
  })
}

type Replies = List<Reply> where it.size <= 5
type Runs = List<(Seconds, Ending)> where it.size <= 3

test "every question goes out, and none sooner than the gap and Retry-After allow" (
  gap: Seconds,
  replies: Replies,
  runs: Runs,
) {
  set_time_limit(120s)
  play(gap, replies, runs)
}

test "Retry-After is obeyed with any status" {
  reply = Reply {
    status: each(Status.all),
    retry_after: 20,
    is_dated: each(false, true),
    is_slow: false,
  }

  play(1, [reply], [])
}

test "a restart doesn't cut Retry-After short" {
  reply = Reply { status: :busy, retry_after: 20, is_dated: false, is_slow: false }
  play(1, [reply], [(2, each(Ending.all)), (2, :signal)])
}
