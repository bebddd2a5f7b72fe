// Compares the book with a plain model of the rules, over generated shifts.
import json
import ./calls
import ./holds { Book, HeldByOther, Listed, Request, Work }
import ./sheet { Count }

// Two of them tie, and the smallest is the only one in its region.
table Place | code: Str | region: Str | registered: Count {
  accra     | "GA01"    | "Accra"     | 600
  kumasi    | "AS01"    | "Ashanti"   | 400
  tema      | "GA02"    | "Accra"     | 900
  ada       | "GA03"    | "Accra"     | 600
}

// Efua spells her name in two ways.
table Clerk | typed: Str | person: Int {
  efua      | "Efua"     | 1
  shouting  | "EFUA"     | 1
  kojo      | "Kojo"     | 2
  abena     | "Abena"    | 3
}

table Spell | length: holds.Length {
  short     | 1m
  long      | 10m
}

type Listing = open | accepted | waiting | unlisted

data Line {
  listing: Listing = :open,
  holder: Clerk? = none,
  // When the hold or the rest ends.
  until: Moment = Moment.epoch(),
  tries: Int = 0,
  note: Text = "",
}

// The book and the model, which are told the same things. `lines` has one for each Place.
type Shift {
  book: Book = Book(),
  lines: List<Line> = Place.all.map(_ => Line {}),
  now: Moment = Moment.epoch(),
}

fn Shift.holder(self, place: Place) -> Clerk? {
  if @now < @lines[Int(place)].until { @lines[Int(place)].holder } else { none }
}

fn Shift.listed(self) -> List<Place> {
  Place.all.filter(place => @lines[Int(place)].listing is not :unlisted)
}

fn Shift.expected_take(edit self, clerk: Clerk, near: Place?, spell: Spell) -> Place? {
  if Place.all.filter(place => @holder(place)?.person == clerk.person).first() is some(own) {
    is_listed = @listed().has(own)
    @lines[Int(own)].until = if is_listed { @now + spell.length } else { @now }
    if is_listed { return own }
  }

  // Each sort is stable, so the last one matters most.
  var queue = @listed().filter(place => near is none or near?.region == place.region)
  queue.retain(
    place => @lines[Int(place)].until <= @now and @lines[Int(place)].listing is not :waiting
  )
  queue.sort_by(place => -place.registered)
  queue.sort_by(place => @lines[Int(place)].listing is :accepted)
  queue.sort_by(place => @lines[Int(place)].tries)

  first = try queue.first()
  edit line = @lines[Int(first)]
  (line.holder, line.until, line.tries) = (clerk, @now + spell.length, line.tries + 1)
  first
}

fn Shift.work(self) -> Work {
  stations = @listed().map(place => Listed {
    code: place.code,
    region: place.region,
    is_accepted_or_excluded: @lines[Int(place)].listing is :accepted,
    registered: place.registered,
  })

  var waiting = Set<Text>()
  for place in Place.all {
    if @lines[Int(place)].listing is :waiting { waiting.add(place.code) }
  }

  Work { stations, waiting }
}

type Step =
  | ask(Clerk, near: Place?, Spell)
  | release(Clerk, Place, note: Text, Spell)
  | rule(Clerk, Place)
  | relist(Place, Listing)
  | wait(Spell)

fn Shift.play(edit self, step: Step) {
  match step {
    :ask(clerk, near, spell) => {
      region = near.map(place => place.region.upper_ascii())
      request = Request { clerk: clerk.typed, region, length: spell.length }
      taken = @book.hand_out(request, @work(), @now)
      expect taken == @expected_take(clerk, near, spell)?.code
    }
    :release(clerk, place, note, spell) => {
      is_hers = @holder(place)?.person == clerk.person
      expect @book.release(place.code, clerk.typed, note, spell.length, @now) == is_hers
      if not is_hers { return }
      edit line = @lines[Int(place)]
      (line.holder, line.until, line.note) = (none, @now + spell.length, "{clerk.typed}: {note}")
    }
    :rule(clerk, place) => if @holder(place) is some(other) and other.person != clerk.person {
      expect @book.clear(place.code, clerk.typed, @now) fails HeldByOther { .. }
    } else {
      @book.clear(place.code, clerk.typed, @now)
      @lines[Int(place)] = Line { listing: :waiting }
    }
    :relist(place, listing) => @lines[Int(place)].listing = listing
    :wait(spell) => @now += spell.length
  }
}

test "the book matches the model after every step, and reads back" (steps: List<Step>) {
  var shift = Shift {}
  for step in steps {
    shift.book = json.decode_saved<Book>(json.encode(shift.book))
    shift.book.catch_up(shift.now)
    shift.play(step)
    for place in Place.all {
      line = shift.lines[Int(place)]
      expect calls.book_cells(shift.book, place.code, shift.now)
        == [shift.holder(place)?.typed else "", "{line.tries}", line.note]
    }
  }
}
