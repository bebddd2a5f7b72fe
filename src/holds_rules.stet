// The terms in which the book's claims are stated. Only proofs use this.
part of holds

spec fn Book.is_held_by(self, code: Str, clerk: Str, now: Moment) -> Bool {
  @holder(code, now) is some(name) and unicode.name_key(name) == unicode.name_key(clerk)
}

// Whether another clerk's hold, or a rest, has yet to run out.
spec fn Book.is_barred(self, code: Str, clerk: Str, now: Moment) -> Bool {
  card = @cards.get(code) else return false
  match card.state {
    :free => false
    :resting(span) => now - span.began < span.length
    :held(hold) => now - hold.span.began < hold.span.length
      and unicode.name_key(hold.clerk) != unicode.name_key(clerk)
  }
}

spec fn is_within(station: Listed, region: Text?) -> Bool {
  wanted = region else return true
  unicode.name_key(station.region) == unicode.name_key(wanted)
}

spec fn Book.may_go_out(self, station: Listed, region: Text?, work: Work, now: Moment) -> Bool {
  is_within(station, region)
    and @holder(station.code, now) is none
    and not @is_resting(station.code, now)
    and not work.waiting.has(station.code)
}

spec fn Book.is_first_in_line(self, at: Int, region: Text?, work: Work, now: Moment) -> Bool {
  require 0 <= at < work.stations.size

  @may_go_out(work.stations[at], region, work, now) and every other, station in work.stations {
    if other != at and @may_go_out(station, region, work, now) {
      @goes_before(work.stations[at], station, at < other)
    }
  }
}

spec fn Book.goes_before(self, one: Listed, other: Listed, is_earlier: Bool) -> Bool {
  if @tries(one.code) != @tries(other.code) { return @tries(one.code) < @tries(other.code) }
  if one.is_accepted_or_excluded != other.is_accepted_or_excluded {
    return other.is_accepted_or_excluded
  }

  if one.registered != other.registered { return one.registered > other.registered }
  is_earlier
}

spec fn Book.differs_only_at(self, code: Str, before: Book) -> Bool {
  every other: Text {
    if other != code { @cards.get(other) == before.cards.get(other) }
  }
}
