// The worker's tasks. They share one tally, and change it only through `save_and_apply`.
import io
import json
import semaphore
import tasks
import time
import ./calls
import ./events { AttemptEnd, AttemptStart, Batch, Event, Sms }
import ./folder { Folder }
import ./gateway { Gateway }
import ./holds { Book }
import ./journal { Journal }
import ./query { Timing }
import ./snapshot
import ./spool
import ./tally { Outcome, Question, Tally }
import ./wording

pub data Options { timing: Timing, snapshot_every: Duration, text_gap: Duration }

pub data AlreadyRunning {}

const poll_every = 1s
const list_calls_every = 5s

// In a flood, this many files share one save to the journal. The whole call list is saved after
// each batch of rulings, so those are larger.
const text_files_per_batch = 500
const ruling_files_per_batch = 10_000

// The folder that this worker has taken over. The journal's lock is what keeps other workers out,
// since the lock file can be removed. Earlier versions of the program know only the file.
type Office { home: Folder, journal: Journal, _lock: io.Lock }

type State { count: Tally }

shared port Desk = State { next_batch, apply, next_question, pause_left, totals, call_list }

// Batches are saved one at a time, so that the journal has them in the order that they're applied.
shared port JournalTurn = semaphore.Semaphore

// So is the call list, so that an older one never replaces a newer one.
shared port ListTurn = semaphore.Semaphore

fn State.next_batch(self) -> Int { @count.batches + 1 }

fn State.apply(edit self, batch: Batch) -> List<Outcome> {
  @count.begin_batch()
  batch.events.map(event => @count.apply(event, batch.at))
}

fn State.next_question(self, now: Moment) -> Question? { @count.next_question(now) }

fn State.pause_left(self, now: Moment) -> Duration { @count.pause_left(now) }

fn State.totals(self, now: Moment) -> Text { snapshot.render(@count, now) }

fn State.call_list(self, book: Book, now: Moment) -> Text { calls.render(@count, book, now) }

// Works until it's canceled, or until a file can't be saved or the folder is replaced.
pub fn run(home: Folder, channel: Gateway, options: Options) {
  // A second loop would keep its own pace, and so double the rate.
  claim ask_questions.calls.size <= 1
  claim before ask_questions(_, _, gap) { gap == options.text_gap }

  (office, state) = start_up(home, options.timing) catch e {
    // A cancel also makes file calls fail, which isn't worth reporting.
    if tasks.is_canceled() { return }
    fail e
  }

  with Desk = take state,
      JournalTurn = semaphore.Semaphore.new(1),
      ListTurn = semaphore.Semaphore.new(1) {
    _ = tasks.all(
      () => repeat(poll_every, () => take_texts(office)),
      () => repeat(poll_every, () => take_rulings(office)),
      () => ask_questions(office, channel, options.text_gap),
      () => repeat(list_calls_every, () => publish_calls(office)),
      () => repeat(options.snapshot_every, () => publish_totals(office)),
    ) catch e {
      if not tasks.is_canceled() { fail e }
    }

    tasks.uncanceled(forever, () => {
      publish_calls(office)
      publish_totals(office)
    })
  }
}

// Takes over the folder, and picks up where the last run left off.
fn start_up(home: Folder, timing: Timing) -> (Office, State) {
  var state = State { count: Tally(home.read_election(), timing) }
  office = (Office {
    home,
    _lock: io.lock(home.lock(), 0s),
    journal: Journal.open(home.journal()),
  }) catch io.Error { reason: :busy, .. } {
    fail AlreadyRunning {}
  }

  io.make_folders(home.inbox())
  io.make_folders(home.rulings())
  io.make_folders(home.snapshots())
  office.journal.replay(batch => log_troubles(batch, state.apply(batch)))
  (office, state)
}

// What's opened before the check is in this worker's own folder. So it can't take files from a copy
// that replaces it, whose journal may not have them.
fn Office.open_spool(self, path: Path) -> io.Folder {
  claim if succeeds { Journal.check_in_place returned _ }

  folder = io.Folder.open_to_edit(path)
  @journal.check_in_place()
  folder
}

fn repeat<E>(pause: Duration, work: fn() fails E) {
  work()
  while tasks.sleep(pause) is :woke { work() }
}

fn record(office: Office, take happened: List<Event>) {
  semaphore.with_permit(JournalTurn, () => save_and_apply(office, happened))
}

// The caller has the journal's turn.
fn save_and_apply(office: Office, take happened: List<Event>) {
  // Nothing is published or asked on the strength of an event that a crash could lose.
  claim before Desk.apply(applied) { Journal.save(batch: applied) returned _ }

  batch = Batch { at: Clock.now(), events: happened }
  office.journal.save(Desk.next_batch(), batch)
  log_troubles(batch, Desk.apply(batch))
}

fn log_troubles(batch: Batch, outcomes: [Outcome]) {
  for at, event in batch.events {
    if event is :text(sms) and outcomes[at] is :unknown_phone {
      Log.line("ignored a text from {sms.from}, who isn't an observer")
    } else if event is :ruling(ruling) and outcomes[at] is :bad_ruling(reason) {
      Log.line("ignored a ruling on {ruling.station} by {ruling.clerk}: {reason}")
    } else if event is :ruling(ruling) and outcomes[at] is :failing_ruling(mistake) {
      Log.line("a ruling on {ruling.station} by {ruling.clerk} fails: {wording.describe(mistake)}")
    }
  }
}

fn take_texts(office: Office) {
  spool.drain(
    office.open_spool(office.home.inbox()),
    :as_written,
    office.home.rejected(),
    text_files_per_batch,
    read_sms,
    found => record(office, found),
  )
}

fn read_sms(line: Str) -> Event? { :text(try json.try_decode<Sms>(line)) }

fn take_rulings(office: Office) {
  spool.drain(
    office.open_spool(office.home.rulings()),
    :by_name,
    office.home.rejected(),
    ruling_files_per_batch,
    events.read_ruling,
    found => {
      record(office, found)

      // A ruling's file is what keeps its station from the clerks, so it stays until this is saved.
      publish_calls(office)
    },
  )
}

fn ask_questions(office: Office, channel: Gateway, gap: Duration) {
  // Each text follows a rest of its own, of at least the gap and what the last reply asked for.
  claim before Gateway.send(_, _) {
    rest.calls.size == Gateway.send.calls.size + 1
      and last rest(length) returned true
      and length >= gap
      and if last Gateway.send returned receipt { length >= receipt.pause }
  }

  // It rests first, since an earlier run may only just have sent a text, or been told to wait.
  var pause = Desk.pause_left(Clock.now())
  while rest(max(gap, pause)) {
    invariant if last Gateway.send returned receipt { pause == receipt.pause }

    question = wait_for_question(office) else return

    // A shutdown waits for this, so that the next run knows that the question was sent.
    pause = tasks.uncanceled(forever, () => ask(office, channel, question))
  }
}

// Returns false if it's cut short.
fn rest(length: Duration) -> Bool { tasks.sleep(length) is :woke }

// Returns none if it's canceled first.
fn wait_for_question(office: Office) -> Question? {
  loop {
    if begin_question(office) is some(question) { return question }
    if tasks.sleep(poll_every) is not :woke { return none }
  }
}

// A question is journaled before it's sent, since the worker may not live to hear the reply. It's
// chosen in the same turn, so that no text can answer or cover it in between.
fn begin_question(office: Office) -> Question? {
  claim if succeeds and result is not none { save_and_apply returned _ }

  semaphore.with_permit(JournalTurn, () => {
    question = Desk.next_question(Clock.now()) else return none
    attempt = AttemptStart { to: question.to }
    tasks.uncanceled(forever, () => save_and_apply(office, [:attempt_start(attempt)]))
    question
  })
}

// Returns how long the gateway wants to be left alone.
fn ask(office: Office, channel: Gateway, question: Question) -> Duration {
  receipt = channel.send(question)
  record(office, [
    :attempt_end(AttemptEnd {
      to: question.to,
      question: question.id,
      text: question.text,
      delivery: receipt.delivery,
      is_in_doubt: receipt.is_in_doubt,
      pause: receipt.pause,
    }),
  ])
  receipt.pause
}

fn publish_calls(office: Office) {
  semaphore.with_permit(ListTurn, () => {
    office.journal.check_in_place()
    book = office.home.read_book()
    io.save(office.home.calls(), Desk.call_list(book, Clock.now()))
  })
}

fn publish_totals(office: Office) {
  office.journal.check_in_place()
  now = Clock.now()
  totals = Desk.totals(now)
  io.save("{office.home.snapshots()}/{time.format(now).replace(":", "")}.csv", totals)
  io.save(office.home.totals(), totals)
}
