// Which clerk is calling which station, and who has tried already. It uses no ports: the worker's
// list and the time are passed in.
import json { Json }
import time
import unicode
import ./election
import ./sheet { Count }

part holds_rules

pub type Length = Duration where it > 0s

// It keeps its length, and not its end, so that a clock that's set back can't stretch it.
data Span { began: Moment, length: time.Seconds } where length > 0s

data Hold { clerk: Text, span: Span }

// A station has room for only one holder.
type State = free | held(Hold) | resting(Span)

data Card { state: State = :free, tries: Size = 0, note: Text = "" }

pub type Book {
  // One for each station that has been tried, by its code.
  cards: Map<Text, Card> = Map(),
  // This is for `precedence.next_stamp`. It's here because the clerks take turns to save this file.
  pub last_serial: Int = 0,
}

pub Book is Json { is_saved = true }

// A station on the worker's list.
pub data Listed { code: Text, region: Text, is_accepted_or_excluded: Bool, registered: Count }

// `stations` is in the roster's order. `waiting` has the codes of those with a ruling that the list
// may not show yet.
pub data Work { stations: List<Listed>, waiting: Set<Text> }

pub data Request { clerk: Text, region: Text?, length: Length }

pub data HeldByOther { code: Text, clerk: Text }

fn is_same_clerk(one: Str, other: Str) -> Bool { unicode.name_key(one) == unicode.name_key(other) }

fn Span.is_over(self, now: Moment) -> Bool { now - @began >= @length }

fn Span.as_of(self, now: Moment) -> Span { Span { ..self, began: min(@began, now) } }

pub fn Book.new() -> Book { Book {} }

pub fn Book.holder(self, code: Str, now: Moment) -> Text? {
  :held(hold) = (try @cards.get(code)).state else return none
  if hold.span.is_over(now) { none } else { hold.clerk }
}

pub fn Book.tries(self, code: Str) -> Size { @cards.get(code)?.tries else 0 }

pub fn Book.note(self, code: Str) -> Text { @cards.get(code)?.note else "" }

fn Book.is_resting(self, code: Str, now: Moment) -> Bool {
  @cards.get(code)?.state is some(:resting(span)) and not span.is_over(now)
}

// Drops the holds and rests that have run out, so that a clock that's set back can't revive them.
// If it has been, those that seem to begin in the future begin again now.
pub fn Book.catch_up(edit self, now: Moment) {
  claim every code: Text {
    @holder(code, now) == (old self).holder(code, now)
      and @is_resting(code, now) == (old self).is_resting(code, now)
      and @tries(code) == (old self).tries(code)
      and @note(code) == (old self).note(code)
  }

  for _, edit card in @cards { card.state = card.state.as_of(now) }
}

fn State.as_of(self, now: Moment) -> State {
  match self {
    :held(hold) if not hold.span.is_over(now) => :held(Hold { ..hold, span: hold.span.as_of(now) })
    :resting(span) if not span.is_over(now) => :resting(span.as_of(now))
    :held(_) | :resting(_) | :free => :free
  }
}

// Returns the code of the station that the clerk now holds, if there's one to call.
pub fn Book.hand_out(edit self, request: Request, work: Work, now: Moment) -> Text? {
  // Nobody else loses a station or a rest to her, and afterward she holds just the one she's shown.
  claim every code: Text {
    if (old self).is_barred(code, request.clerk, now) {
      result != code and @cards.get(code) == (old @cards).get(code)
    }
  }

  claim every code: Text { @is_held_by(code, request.clerk, now) == (result == code) }
  claim if result is some(code) {
    work.stations.any(station => station.code == code)
      and @cards.get(code)?.state is some(:held(hold))
      and hold.span == Span { began: now, length: request.length }
  }

  // She keeps a station that's still listed. Any other is a new try, and is the first in line.
  spec keeps = any station in work.stations {
    (old self).is_held_by(station.code, request.clerk, now)
  }

  claim if keeps {
    result is some(code) and (old self).is_held_by(code, request.clerk, now)
  }

  claim every code: Text {
    @tries(code) == (old self).tries(code) + (if result == code and not keeps { 1 } else { 0 })
      and @note(code) == (old self).note(code)
  }

  claim if not keeps and result is some(code) {
    any at, station in work.stations {
      station.code == code and (old self).is_first_in_line(at, request.region, work, now)
    }
  }

  // She's turned away only if a hold, a rest or a ruling keeps back each station that she asked
  // for.
  claim if result is none {
    every station in work.stations {
      if is_within(station, request.region) returns true {
        (old self).is_barred(station.code, request.clerk, now) or work.waiting.has(station.code)
      }
    }
  }

  span = Span { began: now, length: request.length }
  for station in work.stations {
    if @holder(station.code, now) is some(clerk) and is_same_clerk(clerk, request.clerk) {
      @end_hold(request.clerk)
      @cards[station.code].state = :held(Hold { clerk, span })
      return station.code
    }
  }

  next = @choose(request.region, work, now)
  @end_hold(request.clerk)
  code = work.stations[try next].code
  edit card = @cards.get_or_insert(code, Card {})
  card.state = :held(Hold { clerk: request.clerk, span })
  card.tries += 1
  code
}

// Returns false if she doesn't hold the station.
pub fn Book.release(
  edit self,
  code: Str,
  clerk: Str,
  note: Str,
  rest: Length,
  now: Moment,
) -> Bool {
  claim result == (old self).is_held_by(code, clerk, now)
  claim if not result { identical(self, old self) }
  claim if result { @holder(code, now) is none and @is_resting(code, now) }
  claim @tries(code) == (old self).tries(code) and @differs_only_at(code, old self)

  if not (@holder(code, now) is some(name) and is_same_clerk(name, clerk)) { return false }
  edit card = @cards[code]
  card.state = :resting(Span { began: now, length: rest })
  card.note = "{clerk}: {note}"
  true
}

// Forgets a station that the clerk rules on, unless another holds it.
pub fn Book.clear(edit self, code: Str, clerk: Str, now: Moment) {
  claim fails
    == ((old self).holder(code, now) is not none and not (old self).is_held_by(code, clerk, now))
  claim if fails { identical(self, old self) } else { not @cards.has(code) }
  claim @differs_only_at(code, old self)

  if @holder(code, now) is some(name) and not is_same_clerk(name, clerk) {
    fail HeldByOther { code, clerk: name }
  }

  @cards.swap_remove(code)
}

fn Book.end_hold(edit self, clerk: Str) {
  for _, edit card in @cards {
    if card.state is :held(hold) and is_same_clerk(hold.clerk, clerk) { card.state = :free }
  }
}

// Returns the position of the station that's next in line.
fn Book.choose(self, region: Text?, work: Work, now: Moment) -> Size? {
  claim if result is some(at) {
    at < work.stations.size and @is_first_in_line(at, region, work, now)
  }

  claim if result is none {
    every station in work.stations { not @may_go_out(station, region, work, now) }
  }

  var best: (Size, (Size, Bool, Int))? = none
  for at, station in work.stations {
    invariant if best is some((first, rank)) {
      first < at
        and rank == @rank_of(work.stations[first])
        and @may_go_out(work.stations[first], region, work, now)
    }

    invariant every other in 0..at {
      if @may_go_out(work.stations[other], region, work, now) {
        best is some((first, _))
          and (first == other
            or @goes_before(work.stations[first], work.stations[other], first < other))
      }
    }

    if not @is_on_offer(station, region, work.waiting, now) { continue }
    rank = @rank_of(station)
    if best is some((_, lowest)) and lowest <= rank { continue }
    best = (at, rank)
  }

  (try best).0
}

// The lowest goes first.
fn Book.rank_of(self, station: Listed) -> (Size, Bool, Int) {
  (@tries(station.code), station.is_accepted_or_excluded, -station.registered)
}

fn Book.is_on_offer(self, station: Listed, region: Text?, waiting: Set<Text>, now: Moment) -> Bool {
  if region is some(wanted) and not election.is_same_region(station.region, wanted) { return false }
  @holder(station.code, now) is none
    and not @is_resting(station.code, now)
    and not waiting.has(station.code)
}
