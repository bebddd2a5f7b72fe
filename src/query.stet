// Chases one observer's problem: when to text a question, and when to hand over to the clerks.
import ./events { AttemptEnd }
import ./report { Problem }

// More texts to someone who keeps getting it wrong would only hold up the others.
const max_questions = 3
const retry_wait = 30s

// Without `reports_due`, a silent station is never called.
pub data Timing { part_wait: Duration, escalate_after: Duration, reports_due: Moment? = none }

// A Query lasts from an observer's first bad text until she has no problem left. Her problem may
// change meanwhile, and each change replaces the `current` question.
pub type Query {
  pub readonly opened: Moment,
  pub readonly current: QuestionState,
  // Whether she has been asked, by any of this query's questions. Only this field says so.
  pub readonly asked: Asked = :no,
  // How many more she may be sent.
  questions_left: Int = max_questions,
  // The latest question that the gateway sent or refused.
  not_to_repeat: QuestionState? = none,
  // A question with a lower id belonged to an earlier query.
  first_id: Size,
}

pub data QuestionState { id: Size, problem: Problem, ask_at: Moment, status: Status = :waiting }

// Whether one question has still to be texted. It's `waiting` again after an attempt fails.
pub type Status = waiting | sent | refused

// It's `yes` once a question has gone to her, or may have. While that depends on an attempt that
// hasn't ended, it's `unless_attempt_fails`, and she counts as asked.
pub type Asked = no | unless_attempt_fails | yes

// Which question an attempt was about. She may have texted again before the gateway replied.
type Subject = current_question | replaced_question | earlier_query

fn QuestionState.new(id: Size, problem: Problem, now: Moment, timing: Timing) -> QuestionState {
  // The other parts are probably still being typed.
  ask_at = if problem is :missing_parts(_, _) { now + timing.part_wait } else { now }
  QuestionState { id, problem, ask_at }
}

pub fn Query.new(id: Size, problem: Problem, now: Moment, timing: Timing) -> Query {
  claim result.opened == now

  Query { opened: now, current: QuestionState(id, problem, now, timing), first_id: id }
}

// Notes that there's still a problem after another text. The same question isn't asked twice.
pub fn Query.update(edit self, id: Size, problem: Problem, now: Moment, timing: Timing) {
  // Wrong answers can't put off the clerks' call.
  claim @opened == old @opened and @asked == old @asked

  if problem == @current.problem { return }
  @current = QuestionState(id, problem, now, timing)

  // A report that's resent in parts has a part missing for a while, and then its old mistake again.
  if @not_to_repeat is some(done) and done.problem == problem { @current.status = done.status }
}

pub fn Query.is_due(self, now: Moment) -> Bool {
  @current.status is :waiting and @questions_left > 0 and @current.ask_at <= now
}

// The lowest is texted first.
pub fn Query.place_in_line(self) -> (Moment, Size) { (@current.ask_at, @current.id) }

pub fn Query.was_asked(self) -> Bool { @asked is not :no }

// If an earlier attempt never ended, the worker died while it waited for that reply.
pub fn Query.start_attempt(edit self) {
  @asked = if @was_asked() { :yes } else { :unless_attempt_fails }
}

// `current_text` is how the current question is worded.
pub fn Query.end_attempt(edit self, attempt: AttemptEnd, current_text: Str, now: Moment) {
  claim @opened == old @opened

  subject = @subject_of(attempt, current_text)
  may_have_gone = attempt.delivery is :sent or attempt.is_in_doubt
  if may_have_gone and subject is not :earlier_query {
    @asked = :yes
  } else if @asked is :unless_attempt_fails {
    @asked = :no
  }

  // It took a turn on the channel, whatever it was about.
  if attempt.delivery is :sent { @questions_left -= 1 }

  if subject is not :current_question { return }
  @current.status = match attempt.delivery {
    :failed => :waiting
    :sent => :sent
    :refused => :refused
  }

  if attempt.delivery is :failed {
    // It goes to the back of the line, so that one bad number can't block the channel.
    @current.ask_at = now + retry_wait
  } else {
    @not_to_repeat = @current
  }
}

fn Query.subject_of(self, attempt: AttemptEnd, current_text: Str) -> Subject {
  if attempt.question < @first_id { return :earlier_query }

  // Under a corrected roster, the same id can stand for other words.
  is_reworded = attempt.text is some(text) and text != current_text
  if attempt.question != @current.id or is_reworded {
    :replaced_question
  } else {
    :current_question
  }
}

pub fn Query.needs_clerk(self, now: Moment, timing: Timing) -> Bool {
  // Nobody is forgotten, whatever has or hasn't been sent.
  claim if now >= @opened + timing.escalate_after { result }

  is_beyond_texts = match @current.status {
    :waiting => @questions_left <= 0
    :sent => false
    :refused => true
  }

  is_beyond_texts or @is_overdue(now, timing)
}

// If the clock has been set back to before it was opened, there's no telling how old it is.
pub fn Query.is_overdue(self, now: Moment, timing: Timing) -> Bool {
  now < @opened or now >= @opened + timing.escalate_after
}
