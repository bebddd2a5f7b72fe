// Chases one observer's problem: when to text a question, and when to hand over to the clerks.
import ./report { Problem }

// More texts to someone who keeps getting it wrong would only hold up the others.
const max_questions = 3
const retry_wait = 30s

// Without `reports_due`, a silent station is never called.
pub data Timing { part_wait: Duration, escalate_after: Duration, reports_due: Moment? = none }

// `refused` means that the gateway won't deliver to this phone.
pub type Delivery = waiting | sent | refused

// Whether any question about her trouble has gone to her, or may have. It's `trying` while only a
// try that hasn't ended may have.
pub type Reach = not_asked | trying | asked

// A Query lasts until the observer has no problem left, and `id` changes with each new question.
pub type Query {
  pub readonly id: Size,
  pub readonly problem: Problem,
  pub readonly opened: Moment,
  pub readonly ask_at: Moment,
  pub readonly delivery: Delivery = :waiting,
  pub readonly questions_sent: Int = 0,
  pub readonly reach: Reach = :not_asked,
  // A question with a lower id was about an earlier trouble.
  first_id: Size,
  // The latest question that the gateway sent or refused.
  last_asked: Asked? = none,
}

data Asked { problem: Problem, delivery: Delivery }

pub fn Query.new(id: Size, problem: Problem, now: Moment, timing: Timing) -> Query {
  claim result.opened == now

  // The other parts are probably still being typed.
  ask_at = if problem is :missing_parts(_, _) { now + timing.part_wait } else { now }
  Query { id, problem, opened: now, ask_at, first_id: id }
}

// Notes that there's still a problem after another text. The same question isn't asked twice.
pub fn Query.update(edit self, id: Size, problem: Problem, now: Moment, timing: Timing) {
  // Wrong answers can't put off the clerks' call.
  claim @opened == old @opened and @reach == old @reach

  if problem == @problem { return }
  self = Query {
    ..Query(id, problem, now, timing),
    opened: @opened,
    questions_sent: @questions_sent,
    reach: @reach,
    first_id: @first_id,
    last_asked: @last_asked,
  }

  // A report that's resent in parts has a part missing for a while, and then its old mistake again.
  if @last_asked is some(asked) and asked.problem == problem { @delivery = asked.delivery }
}

pub fn Query.is_due(self, now: Moment) -> Bool {
  @delivery is :waiting and @questions_sent < max_questions and @ask_at <= now
}

pub fn Query.was_asked(self) -> Bool { @reach is not :not_asked }

// If an earlier try never ended, the worker died while it waited for that reply.
pub fn Query.begin_try(edit self) {
  @reach = if @was_asked() { :asked } else { :trying }
}

pub fn Query.end_try(edit self, id: Size, may_have_gone: Bool) {
  if may_have_gone and id >= @first_id {
    @reach = :asked
  } else if @reach is :trying {
    @reach = :not_asked
  }
}

// Notes how an attempt to send ended. The question may have been replaced in the meantime, and
// `id` is none if that's already known.
pub fn Query.note_attempt(edit self, id: Size?, delivery: Delivery, now: Moment) {
  claim @opened == old @opened

  if delivery is :sent { @questions_sent += 1 }
  if id != @id { return }
  @delivery = delivery

  if delivery is :waiting {
    // It goes to the back of the line, so that one bad number can't block the channel.
    @ask_at = now + retry_wait
  } else {
    @last_asked = Asked { problem: @problem, delivery }
  }
}

pub fn Query.needs_clerk(self, now: Moment, timing: Timing) -> Bool {
  // Nobody is forgotten, whatever has or hasn't been sent.
  claim if now >= @opened + timing.escalate_after { result }

  is_beyond_texts = match @delivery {
    :waiting => @questions_sent >= max_questions
    :sent => false
    :refused => true
  }

  is_beyond_texts or @is_overdue(now, timing)
}

// If the clock has been set back to before it was opened, there's no telling how old it is.
pub fn Query.is_overdue(self, now: Moment, timing: Timing) -> Bool {
  now < @opened or now >= @opened + timing.escalate_after
}
