import random
import tasks

const candidates: List<Text> = ["ADO", "BOA"]
const labels: List<Text> = ["ADO", "BOA", "REJ", "TOTAL"]

table Sms        | text: Str {
  whole          | "GA01 ADO 10 BOA 20 REJ 1 TOTAL 31"
  corrected      | "GA01 ADO 20 BOA 10 REJ 1 TOTAL 31"
  wrong_sum      | "GA01 ADO 10 BOA 20 REJ 1 TOTAL 13"
  first          | "GA01 1/2 ADO 10 BOA 20"
  second         | "GA01 2/2 REJ 1 TOTAL 31"
  first_swapped  | "GA01 1/2 ADO 20 BOA 10"
  first_mistyped | "GA01 1/2 ADO 1O BOA 20"
  third_of_three | "GA01 3/3 TOTAL 31"
  elsewhere      | "GA02 ADO 1 BOA 1 REJ 1 TOTAL 3"
}

fn Thread.receive(edit self, second: Int, sms: Sms) {
  form = Form { candidates, registered: 500 }
  sent = Moment.from_seconds(second)
  @add(
    Dated { sent, received: sent, batch: 1, reading: report.read_text(sms.text, "GA01", labels) },
    form,
  )
}

fn thread_of(texts: [Sms]) -> Thread {
  var thread = Thread()
  for second, sms in texts { thread.receive(second, sms) }
  thread
}

fn Thread.has_votes(self, votes: [Count]) -> Bool {
  @sheet() is some(sheet) and sheet.votes == votes
}

test "a report counts only once all of its parts are in" {
  half = thread_of([:second])
  expect half.sheet() is none and half.problem() is some(:missing_parts([1], 2))
  both = thread_of([:second, :first])
  expect both.has_votes([10, 20]) and both.problem() is none
}

test "only the mistyped part has to be sent again" {
  expect thread_of([:first_mistyped, :second]).problem()
    == :unreadable(Position { number: 1, of: 2 }, :bad_number("ADO", "1O"))
  expect thread_of([:first_mistyped, :second, :first]).has_votes([10, 20])
}

test "a good correction replaces a report, and a bad one leaves it standing" {
  expect thread_of([:whole, :corrected]).has_votes([20, 10])
  thread = thread_of([:whole, each(Sms.wrong_sum, Sms.elsewhere, Sms.first_swapped)])
  expect thread.has_votes([10, 20]) and thread.problem() is not none
}

test "a text that was held up can show that two parts weren't one report" {
  var thread = Thread()
  thread.receive(1, :first)
  thread.receive(3, :second)
  expect thread.has_votes([10, 20])
  thread.receive(2, :wrong_sum)
  expect thread.sheet() is none and thread.problem() is some(:missing_parts([1], 2))
}

test "a spare copy of a part raises no question" {
  expect thread_of([:first, :second, each(Sms.first, Sms.second)]).problem() is none
}

test "a correction isn't finished with a part of the report before it" {
  plain = thread_of([:first, :second, :first_swapped])
  with_spare = thread_of([:first, :second, :second, :first_swapped])
  with_stray = thread_of([:first, :second, :second, :elsewhere, :first_swapped])
  for thread in [plain, with_spare, with_stray] {
    expect thread.has_votes([10, 20]) and thread.problem() is some(:missing_parts([2], 2))
  }
}

test "a different number of parts begins a new report" {
  expect thread_of([:first, :third_of_three]).problem() is some(:missing_parts([1, 2], 3))
}

test "of two texts with the same time, the one that arrives last is the correction" {
  var thread = Thread()
  thread.receive(5, :whole)
  thread.receive(5, :corrected)
  expect thread.has_votes([20, 10])
}

test "the order of arrival doesn't matter" (texts: List<Sms>, seed: u32) {
  var order = List.filled_by(texts.size, at => at), rng = random.new(seed), thread = Thread()
  rng.shuffle(edit order)
  for second in order { thread.receive(second, texts[second]) }
  expect thread == thread_of(texts)
}

test "a stuck phone's backlog is quick to read, even backward" {
  is_counted = tasks.isolated(limits: tasks.Limits { cpu: :total(2s) }, () => {
    var thread = Thread()
    for second in reverse 0..10_000 { thread.receive(second, :whole) }
    thread.has_votes([10, 20])
  })

  expect is_counted
}
