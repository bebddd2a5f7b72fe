import ./sample { ama }

const timing = Timing { part_wait: 3m, escalate_after: 30m }
const start = Moment.epoch()

fn typo(number: Int) -> Problem { :wrong_station("X{number}") }

fn Query.attempt(edit self, id: Size, delivery: events.Delivery, now: Moment) {
  @end_attempt(AttemptEnd { to: ama, question: id, delivery }, "", now)
}

test "a typo is asked about at once, and a missing part after a wait" {
  expect Query(1, typo(1), start, timing).is_due(start)
  query = Query(1, :missing_parts([2], 2), start, timing)
  expect not query.is_due(start + 179s) and query.is_due(start + 3m)
}

test "the same mistake again gets no second text, and goes to the clerks on time" {
  var query = Query(1, typo(1), start, timing)
  query.attempt(1, :sent, start)
  query.update(2, typo(1), start + 20m, timing)
  expect not query.is_due(start + 1h)
  expect not query.needs_clerk(start + 29m, timing) and query.needs_clerk(start + 30m, timing)
}

test "a fourth question goes to the clerks instead" {
  var query = Query(1, typo(1), start, timing)
  for id in 1..=3 {
    expect query.is_due(start) and not query.needs_clerk(start, timing)
    query.attempt(id, :sent, start)
    query.update(id + 1, typo(id + 1), start, timing)
  }

  expect not query.is_due(start) and query.needs_clerk(start, timing)
}

test "a failed text is tried again later, and a refused one goes to the clerks" {
  var query = Query(1, typo(1), start, timing)
  query.attempt(1, :failed, start)
  expect not query.is_due(start + 29s) and query.is_due(start + 30s)
  query.attempt(1, :refused, start + 30s)
  expect not query.is_due(start + 1h) and query.needs_clerk(start + 30s, timing)
}

test "sending an earlier question doesn't count as sending the one that replaced it" {
  var query = Query(1, typo(1), start, timing)
  query.update(2, typo(2), start, timing)
  query.attempt(1, :sent, start)
  expect query.is_due(start) and query.questions_left == 2
}
