import csv
import random
import ./calls
import ./holds { Book }
import ./sample { ama, deliver, empty_tally, esi, kofi, minute }

const good_report = "GA01 ADO 10 BOA 20 REJ 1 TOTAL 31"
const rival_report = "GA01 ADO 20 BOA 10 REJ 1 TOTAL 31"
const bad_report = "GA01 ADO 10 BOA 20 REJ 1 TOTAL 13"

// ADO's votes at GA01, if that station counts.
fn Tally.counted(self) -> Int? {
  if @standing_of(0) is :accepted(sheet) { sheet.votes[0] } else { none }
}

test "only a station's own observers can report on it" {
  var tally = empty_tally()
  stranger = Sms { from: "0209999999", sent: minute(0), text: good_report }
  expect tally.apply(:text(stranger), minute(0)) is :unknown_phone
  expect tally.next_question(minute(0)) is none

  deliver(edit tally, 1, esi, good_report)
  expect tally.standing_of(0) is :silent and tally.standing_of(1) is :incomplete
  expect tally.next_question(minute(1))?.to == esi
}

test "a conflict takes a station out until its observers agree" {
  var tally = empty_tally()
  deliver(edit tally, 0, ama, good_report)
  expect tally.counted() == 10
  deliver(edit tally, 1, kofi, rival_report)
  expect tally.standing_of(0) is :disputed
  deliver(edit tally, 2, ama, rival_report)
  expect tally.counted() == 20
}

test "a text that's delivered again doesn't undo its correction" {
  var tally = empty_tally()
  for text in [good_report, rival_report, good_report] { deliver(edit tally, 0, ama, text) }
  expect tally.counted() == 20
}

table Spelling | number: Str {
  plus         | "+233240000001"
  bare         | "233240000001"
  dialed       | "00233240000001"
  local        | "0240000001"
  spaced       | "024 000-0001"
}

type FewVotes = Int where 0 <= it <= 3

// The texts all have one date, so the last one that's new is the correction.
test "a text that she has sent before changes nothing, however her number is spelled" (
  texts: List<(Spelling, FewVotes)>,
) {
  var tally = empty_tally(), different = List<Int>()
  for (spelling, votes) in texts {
    deliver(edit tally, 0, spelling.number, "GA01 ADO {votes} BOA 0 REJ 0 TOTAL {votes}")
    different.push_unique(votes)
    expect tally.counted() == different.last()
  }
}

test "a text dated in the future can still be corrected" {
  var tally = empty_tally()
  _ = tally.apply(:text(Sms { from: ama, sent: minute(9_999_999), text: good_report }), minute(0))
  deliver(edit tally, 1, ama, rival_report)
  expect tally.counted() == 20
}

test "a wrong date outranks a correction only if it's at most 10 minutes ahead" {
  (ahead, votes) = each((10m, 10), (10m + 1us, 20))
  var tally = empty_tally()
  _ = tally.apply(:text(Sms { from: ama, sent: minute(0) + ahead, text: good_report }), minute(0))
  deliver(edit tally, 1, ama, rival_report)
  expect tally.counted() == votes

  deliver(edit tally, 11, ama, rival_report)
  expect tally.counted() == 20
}

// Each text is the minute that the worker's clock shows as it arrives, and ADO's votes.
test "texts that arrive in order are read in order, whatever the clock shows" (
  texts: List<(i8, u8)>,
) {
  var tally = empty_tally()
  for at, (clock, votes) in texts {
    text = "GA01 ADO {votes} BOA 0 REJ 0 TOTAL {votes}"
    _ = tally.apply(:text(Sms { from: ama, sent: minute(at), text }), minute(clock))
    expect tally.counted() == Int(votes)
  }
}

// Each text has a second of its own, which is also ADO's votes. It arrives that many minutes after
// the earliest that it can, which is when it's 10 minutes ahead of the clock.
test "texts that are at most 10 minutes ahead are read by their dates, however they arrive" (
  delays: Map<u8, u8>,
) {
  var tally = empty_tally(), latest = 0
  for second, delay in delays {
    sent = Moment.from_seconds(second)
    text = "GA01 ADO {second} BOA 0 REJ 0 TOTAL {second}"
    _ = tally.apply(:text(Sms { from: ama, sent, text }), sent - 10m + 1m * delay)
    latest = max(latest, Int(second))
    expect tally.counted() == latest
  }
}

test "questions go oldest first, and a correction withdraws one" {
  var tally = empty_tally()
  deliver(edit tally, 0, kofi, bad_report)
  deliver(edit tally, 1, ama, bad_report)
  first = tally.next_question(minute(2)) else panic("two are due")
  expect first.to == kofi
  _ = tally.apply(
    :attempt_end(AttemptEnd { to: kofi, question: first.id, delivery: :sent }),
    minute(2),
  )
  expect tally.next_question(minute(2))?.to == ama
  deliver(edit tally, 3, ama, good_report)
  expect tally.next_question(minute(3)) is none
}

test "the gateway's pause runs down, and a clock that's set back doesn't lengthen it" {
  var tally = empty_tally()
  attempt = AttemptEnd { to: each(ama, "0209999999"), question: 1, delivery: :failed, pause: 5m }
  _ = tally.apply(:attempt_end(attempt), minute(10))
  expect [-999, 10, 12, 15, 999].map(at => tally.pause_left(minute(at))) == [5m, 5m, 3m, 0s, 0s]
}

test "thanks need no answer, but other words do" {
  var tally = empty_tally()
  deliver(edit tally, 0, ama, "Ok, thank you.")
  expect tally.next_question(minute(0)) is none
  deliver(edit tally, 1, ama, "Ok but my figures were wrong")
  expect tally.next_question(minute(1))?.to == ama
}

test "thanks with an exclamation mark aren't taken for a bad report" {
  var tally = empty_tally()
  deliver(edit tally, 0, ama, good_report)
  deliver(edit tally, 1, ama, "Thank you!")
  expect tally.waiting_question() is none
}

table Mark  | text: Str {
  space     | " "
  comma     | ", "
  stop      | ". "
  dots      | "..."
  exclaimed | "! "
  spaced    | " !!"
}

test "thanks are ignored however they're punctuated, unless there's anything more" (
  first: Mark,
  last: Mark,
) {
  more = each("", "120", "?", "no")
  var tally = empty_tally()
  deliver(edit tally, 0, ama, "Ok{first.text}thank you{last.text}{more}")
  expect (tally.waiting_question() is none) == more.is_empty()
}

fn ruling_at(made: Int, verdict: events.Verdict) -> Event {
  :ruling(Ruling { station: "ga01", verdict, clerk: "Efua", made: minute(made) })
}

const confirmed = events.Verdict.confirm("ADO 10 BOA 20 REJ 1 TOTAL 31")

test "a ruling settles a conflict and closes the station's questions" {
  var tally = empty_tally()
  deliver(edit tally, 0, ama, good_report)
  deliver(edit tally, 0, kofi, rival_report)
  deliver(edit tally, 1, kofi, bad_report)
  expect tally.apply(ruling_at(2, confirmed), minute(2)) is :applied
  expect tally.counted() == 10 and not tally.has_conflict(0)
  expect tally.next_question(minute(2)) is none
}

test "a report that the clerk couldn't have seen is a new conflict, but the ruling stands" {
  var tally = empty_tally()
  is_ruling_held_up = each(false, true)
  if not is_ruling_held_up { _ = tally.apply(ruling_at(2, confirmed), minute(2)) }
  deliver(edit tally, 3, kofi, rival_report)
  _ = tally.apply(ruling_at(2, confirmed), minute(4))
  expect tally.counted() == 10 and tally.has_conflict(0)
}

test "a later ruling replaces an earlier one, even if that's delivered again" {
  var tally = empty_tally()
  for event in [ruling_at(1, confirmed), ruling_at(2, :exclude), ruling_at(1, confirmed)] {
    _ = tally.apply(event, minute(2))
  }

  expect tally.standing_of(0) is :excluded
}

// Each ruling confirms that many votes for ADO, or with none, excludes the station.
test "the ruling that was made last stands, in whatever order they arrive" (
  verdicts: List<u8?>,
  seed: u32,
) {
  var arrivals = List<Event>(), rng = random.new(seed), tally = empty_tally()
  for at, votes in verdicts {
    figures = votes.map(count => "ADO {count} BOA 0 REJ 0 TOTAL {count}")
    arrivals.push(ruling_at(at, if figures is some(typed) { :confirm(typed) } else { :exclude }))
  }

  rng.shuffle(edit arrivals)
  for event in arrivals { _ = tally.apply(event, minute(verdicts.size)) }
  if verdicts.last() is some(votes) { expect tally.counted() == votes.map(count => Int(count)) }
}

test "a ruling that's dated in the future can still be replaced" {
  var tally = empty_tally()
  _ = tally.apply(ruling_at(999, confirmed), minute(each(0, 999)))
  _ = tally.apply(ruling_at(1, :exclude), minute(1))
  expect tally.standing_of(0) is :excluded
}

test "a ruling whose figures fail, for any cause, keeps its station out and its observers listed" {
  (figures, mistake) = each(
    ("ADO 99 BOA 20 REJ 1 TOTAL 31", "The votes and REJ add up to 120, but TOTAL is 31"),
    ("ADO 501 BOA 0 REJ 0 TOTAL 501", "TOTAL is 501, but only 500 voters are registered"),
    ("ADO 30 REJ 1 TOTAL 31", "No figure for BOA"),
    ("ADO 10 BOA 20 OWU 0 REJ 1 TOTAL 31", "'OWU' is not a label on the form"),
    ("ADO 10 ADO 10 BOA 20 REJ 1 TOTAL 31", "ADO is given more than once"),
  )

  var tally = empty_tally()
  deliver(edit tally, 0, ama, good_report)
  deliver(edit tally, 0, kofi, bad_report)
  expect tally.apply(ruling_at(1, :confirm(figures)), minute(1)) is :failing_ruling(_)
  expect tally.standing_of(0) is :disputed and tally.waiting_question() is none

  deliver(edit tally, 2, kofi, "hello")
  expect tally.standing_of(0) is :disputed and tally.waiting_question() is not none
  expect csv.rows(calls.render(tally, Book(), minute(2)), ',')[1..].map(row => copy row[4..9]) == [
    ["conflict", "The ruling fails: {mistake}", "", "", "disputed"],
    ["conflict", "The ruling fails: {mistake}; The text began with 'HELLO'", "", "", "disputed"],
  ]
}

test "a failing ruling and a good one are ranked by when they were made" {
  failing = events.Verdict.confirm("ADO 99 BOA 20 REJ 1 TOTAL 31")
  (earlier, later) = each((failing, confirmed), (confirmed, failing))
  var arrivals: List<Event> = [ruling_at(1, earlier), ruling_at(2, later)], tally = empty_tally()
  if each(false, true) { arrivals.reverse() }
  for event in arrivals { _ = tally.apply(event, minute(2)) }
  expect if later == failing { tally.standing_of(0) is :disputed } else { tally.counted() == 10 }
  expect tally.has_conflict(0) == (later == failing)
}

test "a ruling on an unknown station changes nothing" {
  var tally = empty_tally()
  deliver(edit tally, 0, ama, good_report)
  stray = Ruling {
    station: "XX01",
    verdict: each(confirmed, :exclude),
    clerk: "Efua",
    made: minute(1),
  }

  expect tally.apply(:ruling(stray), minute(1)) is :bad_ruling(_) and tally.counted() == 10
}

const top = "1/2 ADO 120"
const bottom = "2/2 BOA 98 REJ 3 TOTAL 221"
const bottom_swapped = "2/2 BOA 3 REJ 98 TOTAL 221"
const bottom_wrong_sum = "2/2 BOA 98 REJ 3 TOTAL 212"

// Ama sends the parts a minute apart, and they all arrive at minute 10.
fn tally_of(parts: [Str], is_backward: Bool) -> Tally {
  var texts = List<Sms>(), tally = empty_tally()
  for at, part in parts {
    texts.push(Sms { from: ama, sent: minute(at), text: "GA01 {part}" })
  }

  if is_backward { texts.reverse() }
  for sms in texts { _ = tally.apply(:text(sms), minute(10)) }
  tally
}

// GA01's figures, if that station counts.
fn Tally.accepted(self) -> Text? {
  :accepted(sheet) = @standing_of(0) else return none
  report.text_of(sheet, @election.candidates)
}

fn Tally.waiting_question(self) -> Text? { @next_question(minute(999))?.text }

fn expect_accepted(tally: Tally, figures: Str = "ADO 120 BOA 98 REJ 3 TOTAL 221") {
  expect tally.accepted() == figures
  expect tally.waiting_question() is none
  expect not calls.render(tally, Book(), minute(999)).contains("Ama")
}

test "a report that's sent again in full isn't mixed with an old part" {
  cases: List<List<Str>> = [[bottom_swapped], [bottom_wrong_sum], ["1/2 ADO 12O", bottom_swapped]]
  expect_accepted(tally_of(each(cases) + [top, bottom], each(false, true)))
}

test "a report in three parts can be sent again in full" {
  last = "3/3 REJ 3 TOTAL 221"
  parts = ["2/3 BOA 89", last, "1/3 ADO 120", "2/3 BOA 98", last]
  expect_accepted(tally_of(parts, each(false, true)))
}

test "a report that's sent again in full is questioned about its own mistake" {
  tally = tally_of([bottom_wrong_sum, top, "2/2 BOA 98 REJ 3 TOTAL 222"], each(false, true))
  expect tally.standing_of(0) is :incomplete
  expect tally.waiting_question() is some(text)
    and text.contains("The votes and REJ add up to 221, but TOTAL is 222")
}

test "the same mistake again gets no new text, even if it's sent in parts" {
  var tally = tally_of([top, bottom_wrong_sum], false)
  question = tally.next_question(minute(10)) else panic("the sum is wrong")
  delivery = each(events.Delivery.sent, :refused)
  _ = tally.apply(:attempt_end(AttemptEnd { to: ama, question: question.id, delivery }), minute(10))
  listed = calls.render(tally, Book(), minute(12))

  deliver(edit tally, 11, ama, "GA01 {top}")
  deliver(edit tally, 12, ama, "GA01 {bottom_wrong_sum}")
  expect tally.waiting_question() is none
  expect calls.render(tally, Book(), minute(12)) == listed
}

test "an unreadable part of a report that's sent again in full can be resent alone" {
  var tally = tally_of([bottom_wrong_sum, top, "2/2 BOA 9B REJ 3 TOTAL 221"], each(false, true))
  expect tally.waiting_question() is some(text) and text.contains("Please resend part 2/2")
  deliver(edit tally, 11, ama, "GA01 {bottom}")
  expect_accepted(tally)
}

test "a missing part completes a report at once" {
  expect_accepted(tally_of([bottom, top], each(false, true)))
}

test "a last part by itself doesn't correct a finished report" {
  tally = tally_of([top, bottom, bottom_swapped], each(false, true))
  expect tally.accepted() == "ADO 120 BOA 98 REJ 3 TOTAL 221"
  expect tally.waiting_question() is some(text) and text.contains("Still missing 1/2")
}

test "parts with another text between them are joined one at a time" {
  between = each("2/1 ADO 120", "2/3 BOA 98", bottom_wrong_sum)
  tally = tally_of([bottom, top, between, bottom_swapped], each(false, true))
  expect tally.accepted() == "ADO 120 BOA 98 REJ 3 TOTAL 221"
  expect tally.waiting_question() is some(text) and text.contains("Still missing 1/2")
}

test "the report that a first part completed stands if the rest is wrong" {
  tally = tally_of([bottom, top, bottom_wrong_sum], each(false, true))
  expect tally.accepted() == "ADO 120 BOA 98 REJ 3 TOTAL 221"
  expect tally.waiting_question() is some(text) and text.contains("but TOTAL is 212")
}

test "a ruling in the middle of a report settles the parts before it" {
  var tally = tally_of([top], false)
  _ = tally.apply(ruling_at(11, confirmed), minute(11))
  deliver(edit tally, 12, ama, "GA01 {bottom}")
  expect tally.counted() == 10
  expect tally.waiting_question() is some(text) and text.contains("Still missing 1/2")
}

test "two questions that one ruling raises have keys of their own" {
  var tally = empty_tally(), keys = Set<Text>()
  for from in [ama, kofi] { deliver(edit tally, 0, from, "GA01 {top}") }
  for from in [ama, kofi] { deliver(edit tally, 2, from, "GA01 {bottom}") }
  _ = tally.apply(ruling_at(1, confirmed), minute(2))
  for to in [ama, kofi] {
    question = tally.next_question(minute(9)) else panic("both have a part missing")
    expect question.to == to and keys.add(question.key)
    _ = tally.apply(
      :attempt_end(AttemptEnd { to, question: question.id, delivery: :sent }),
      minute(9),
    )
  }
}

// Kofi's report counts, and Ama has sent these.
fn beside_kofi(parts: [Str]) -> Tally {
  var tally = tally_of(parts, each(false, true))
  deliver(edit tally, 10, kofi, "GA01 ADO 120 BOA 98 REJ 3 TOTAL 221")
  tally
}

test "a missing part isn't chased if the parts that are in agree with what counts" {
  cases: List<List<Str>> = [
    [top],
    [bottom],
    ["1/2"],
    ["3/3 total 221, rej 03", "1/3 BOA 98"],
    [top, top],
    [top, "1/3 ADO 120"],
  ]
  expect beside_kofi(each(cases)).waiting_question() is none
}

test "a missing part is chased if any one figure differs from what counts" {
  cases: List<List<Str>> = [
    ["1/2 ADO 121 BOA 98"],
    ["1/2 ADO 120 BOA 120"],
    ["1/2 ADO 120 ADO 98"],
    ["2/2 REJ 4 TOTAL 221"],
    ["2/2 REJ 3 TOTAL 3"],
    ["1/3 ADO 120", "3/3 TOTAL 222"],
    ["3/3 TOTAL 221", "2/3 BOA 89"],
    [top, "1/2 ADO 121"],
    ["1/2 ADO 121", top],
    [top, bottom_wrong_sum, top],
  ]
  expect beside_kofi(each(cases)).waiting_question() is some(text)
    and text.contains("Still missing")
}

test "a missing part is chased if any text of hers was unreadable, until a ruling settles that" {
  var tally = beside_kofi([each("1/2 ADO 12O", "3/2 ADO 120", "rest coming"), top])
  expect tally.waiting_question() is some(text) and text.contains("Still missing 2/2")
  _ = tally.apply(ruling_at(11, :confirm("ADO 120 BOA 98 REJ 3 TOTAL 221")), minute(11))
  deliver(edit tally, 12, ama, "GA01 {top}")
  expect tally.waiting_question() is none
}

test "a part that differs is chased for as long as a resend could still use it" {
  last = "3/3 REJ 3 TOTAL 221"
  tally = beside_kofi(["2/3 BOA 98", last, "1/3 ADO 121", "2/3 BOA 98"])
  expect tally.waiting_question() is some(text) and text.contains("Still missing 1/3, 3/3")
}

test "any other problem is chased, even if its figures agree with what counts" {
  other = each("ADO 120 BOA 98", "1/2 ADO 120 BOA", "3/2 ADO 120", "2/2 ADO 120 {bottom[4..]}")
  expect beside_kofi([top, other]).waiting_question() is some(text)
    and not text.contains("Still missing")
}

test "a missing part is chased if she has a good report of her own" {
  tally = beside_kofi([top, bottom, bottom_swapped, bottom])
  expect tally.accepted() is not none
  expect tally.waiting_question() is some(text) and text.contains("Still missing 1/2")
}

test "a covered problem holds up no question, and keeps its place in line" {
  var tally = beside_kofi([top])
  deliver(edit tally, 14, esi, "hello")
  expect tally.next_question(minute(15))?.to == esi
  deliver(edit tally, 15, kofi, good_report)
  expect tally.next_question(minute(15))?.to == ama
}

table Version      | figures: Str                     | question: Str? {
  right            | "ADO 120,BOA 98,REJ 3,TOTAL 221" | none
  votes_swapped    | "ADO 98,BOA 120,REJ 3,TOTAL 221" | none
  rejected_swapped | "ADO 120,BOA 3,REJ 98,TOTAL 221" | none
  wrong_vote       | "ADO 102,BOA 98,REJ 3,TOTAL 221" | "add up to 203, but TOTAL is 221"
  wrong_total      | "ADO 120,BOA 98,REJ 3,TOTAL 212" | "add up to 221, but TOTAL is 212"
}

type PartCount = Int where 1 <= it <= 4

// One report as an observer sends it. `lost` and `mistyped` are the numbers of its parts.
data Submission { version: Version, of: PartCount, lost: List<PartCount>, mistyped: PartCount? }

// Each part has one figure, and the last has the rest.
fn Version.part(self, number: Int, of: Int) -> Text {
  figures = @figures.split(',').list()
  end = if number == of { figures.size } else { number }
  "GA01 {number}/{of} {figures[number - 1..end].join(" ")}"
}

fn Submission.texts(self) -> List<Text> {
  var texts = List<Text>()
  for number in 1..=@of {
    if @lost.has(number) { continue }
    texts.push(@version.part(number, @of) + if @mistyped == number { "x" } else { "" })
  }

  texts
}

// Ama sends the texts in order, with an "OK" after some. They're shuffled, and some arrive twice.
fn shuffled_tally(texts: [Text], seed: u32) -> Tally {
  var arrivals = List<Sms>(), rng = random.new(seed), tally = empty_tally()
  for at, text in texts {
    sms = Sms { from: ama, sent: minute(at - texts.size), text }
    arrivals.push(sms)
    if rng.below(3) == 0 { arrivals.push(sms) }
    if rng.below(3) == 0 {
      arrivals.push(Sms { from: ama, sent: sms.sent + 1s, text: "OK" })
    }
  }

  rng.shuffle(edit arrivals)
  for sms in arrivals { _ = tally.apply(:text(sms), minute(0)) }
  tally
}

test "a report that's sent in full is checked by itself, whatever came before" (
  earlier: List<Submission>,
  version: Version,
  of: PartCount,
  mistyped: PartCount?,
  seed: u32,
) {
  submissions = earlier + [Submission { version, of, lost: [], mistyped }]
  var texts = submissions.flat_map(submission => submission.texts())
  if mistyped is some(number) and number <= of {
    request = if of == 1 { "resend the whole report" } else { "resend part {number}/{of}" }
    expect shuffled_tally(texts, seed).waiting_question() is some(text) and text.contains(request)
    texts.push(version.part(number, of))
  }

  tally = shuffled_tally(texts, seed)
  if version.question is some(mistake) {
    expect tally.waiting_question() is some(text) and text.contains(mistake)
    expect tally.accepted() == shuffled_tally(texts[..texts.size - 1], seed).accepted()
  } else {
    expect_accepted(tally, version.figures.replace(",", " "))
  }
}

// After each submission, the channel may have time for a question.
test "nobody is asked the same thing twice running about one problem" (
  submissions: List<(Submission, Bool)>,
  repeats: PartCount,
) {
  var tally = empty_tally(), now = 0, last_asked: Text? = none
  for (submission, is_channel_free) in submissions {
    for _ in 0..repeats {
      for text in submission.texts() {
        now += 1
        deliver(edit tally, now, ama, text)
        if tally.contacts[0].thread.problem() is none { last_asked = none }
      }

      if is_channel_free and tally.next_question(minute(now + 3)) is some(question) {
        expect last_asked != question.text
        last_asked = question.text
        attempt = AttemptEnd { to: ama, question: question.id, delivery: :sent }
        _ = tally.apply(:attempt_end(attempt), minute(now))
      }
    }
  }
}
