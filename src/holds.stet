// Which clerk is calling which station, and who has tried already. It uses no ports: the worker's
// list and the time are passed in.
import json { Json }
import time
import unicode
import ./sheet { Count }

pub type Length = Duration where it > 0s

// It keeps its length, and not its end, so that a clock that's set back can't stretch it.
data Span { began: Moment, length: time.Seconds }

data Hold { clerk: Text, span: Span }

// A station has room for only one holder.
type State = free | held(Hold) | resting(Span)

data Card { state: State = :free, tries: Size = 0, note: Text = "" }

// It has a card for each station that has been tried, by its code.
pub type Book { cards: Map<Text, Card> = Map() }

pub Book is Json { is_saved = true }

// A station on the worker's list. It's settled if it's accepted or excluded.
pub data Listed { code: Text, region: Text, is_settled: Bool, registered: Count }

// `stations` is in the roster's order. `waiting` has the codes of those with a ruling that the list
// may not show yet.
pub data Work { stations: List<Listed>, waiting: Set<Text> }

pub data Request { clerk: Text, region: Text?, length: Length }

pub data HeldByOther { code: Text, clerk: Text }

pub fn is_same_name(one: Str, other: Str) -> Bool {
  unicode.name_key(one) == unicode.name_key(other)
}

fn Span.is_over(self, now: Moment) -> Bool { now - @began >= @length }

fn Span.as_of(self, now: Moment) -> Span { Span { ..self, began: min(@began, now) } }

pub fn Book.new() -> Book { Book {} }

pub fn Book.holder(self, code: Str, now: Moment) -> Text? {
  :held(hold) = (try @cards.get(code)).state else return none
  if hold.span.is_over(now) { none } else { hold.clerk }
}

pub fn Book.tries(self, code: Str) -> Size { @cards.get(code)?.tries else 0 }

pub fn Book.note(self, code: Str) -> Text { @cards.get(code)?.note else "" }

fn Book.is_resting(self, code: Str, now: Moment) -> Bool {
  @cards.get(code)?.state is some(:resting(span)) and not span.is_over(now)
}

// Drops the holds and rests that have run out, so that a clock that's set back can't revive them.
// If it has been, those that seem to begin in the future begin again now.
pub fn Book.catch_up(edit self, now: Moment) {
  for _, edit card in @cards { card.state = card.state.as_of(now) }
}

fn State.as_of(self, now: Moment) -> State {
  match self {
    :held(hold) if not hold.span.is_over(now) => :held(Hold { ..hold, span: hold.span.as_of(now) })
    :resting(span) if not span.is_over(now) => :resting(span.as_of(now))
    :held(_) | :resting(_) | :free => :free
  }
}

// Returns the code of the station that the clerk now holds, if there's one to call.
pub fn Book.hand_out(edit self, request: Request, work: Work, now: Moment) -> Text? {
  span = Span { began: now, length: request.length }
  for station in work.stations {
    if @holder(station.code, now) is some(clerk) and is_same_name(clerk, request.clerk) {
      @cards[station.code].state = :held(Hold { clerk, span })
      return station.code
    }
  }

  @end_hold(request.clerk)
  code = work.stations[try @choose(request.region, work, now)].code
  edit card = @cards.get_or_insert(code, Card {})
  card.state = :held(Hold { clerk: request.clerk, span })
  card.tries += 1
  code
}

// Returns false if she doesn't hold the station.
pub fn Book.release(
  edit self,
  code: Str,
  clerk: Str,
  note: Str,
  rest: Length,
  now: Moment,
) -> Bool {
  if not (@holder(code, now) is some(name) and is_same_name(name, clerk)) { return false }
  edit card = @cards[code]
  card.state = :resting(Span { began: now, length: rest })
  card.note = "{clerk}: {note}"
  true
}

// Forgets a station that the clerk rules on, unless another holds it.
pub fn Book.clear(edit self, code: Str, clerk: Str, now: Moment) {
  if @holder(code, now) is some(name) and not is_same_name(name, clerk) {
    fail HeldByOther { code, clerk: name }
  }

  @cards.swap_remove(code)
}

fn Book.end_hold(edit self, clerk: Str) {
  for _, edit card in @cards {
    if card.state is :held(hold) and is_same_name(hold.clerk, clerk) { card.state = :free }
  }
}

// Returns the position of the station that's next in line.
fn Book.choose(self, region: Text?, work: Work, now: Moment) -> Size? {
  var best: (Size, (Size, Bool, Int))? = none
  for at, station in work.stations {
    if not @is_on_offer(station, region, work.waiting, now) { continue }
    rank = (@tries(station.code), station.is_settled, -station.registered)
    if best is some((_, lowest)) and lowest <= rank { continue }
    best = (at, rank)
  }

  (try best).0
}

fn Book.is_on_offer(self, station: Listed, region: Text?, waiting: Set<Text>, now: Moment) -> Bool {
  if region is some(wanted) and not is_same_name(station.region, wanted) { return false }
  @holder(station.code, now) is none
    and not @is_resting(station.code, now)
    and not waiting.has(station.code)
}
