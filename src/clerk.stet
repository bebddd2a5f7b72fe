// The clerks' commands. The worker needn't be running at the time.
import codec
import csv
import io
import json
import ./calls
import ./election { Election }
import ./events { Ruling, Verdict }
import ./folder { DamagedFile, Folder }
import ./holds { Listed, Request, Work }
import ./journal
import ./precedence
import ./rulings { BadRuling }
import ./spool
import ./wording

pub data Refused { reason: Text }

pub fn hand_out(home: Folder, request: Request) {
  roster = home.read_election()
  if request.region is some(wanted) and not roster.has_region(wanted) {
    fail Refused { reason: "there's no region {wanted}" }
  }

  rows = take_station(home, roster, request) catch csv.ParseError(e) {
    fail DamagedFile { name: "calls.csv", reason: "{e}" }
  }

  io.write_stdout(rows else "No station to call.\n")
}

// Returns the rows of the station that she now holds.
fn take_station(home: Folder, roster: Election, request: Request) -> Text? {
  (file, taken, from_book) = try home.change_book((edit book, now) => {
    // These come first, since a ruling that's gone by now is one that the list shows.
    waiting = Set.of(waiting_rulings(home).map(ruling => ruling.station.upper_ascii()))
    list = read_list(home)
    work = Work { stations: calls.stations_in(list, roster), waiting }
    code = book.hand_out(request, work, now) else return none
    (list, code, calls.book_cells(book, code, now))
  })

  // This reads the whole list again, so the other clerks shouldn't wait for it.
  calls.excerpt(file, taken, from_book)
}

fn waiting_rulings(home: Folder) -> List<Ruling> {
  found = spool.peek(home.rulings(), events.read_ruling) catch io.Error { reason: :missing, .. } {
    return []
  }

  found.filter_map(event => if event is :ruling(ruling) { ruling } else { none })
}

fn read_list(home: Folder) -> Text {
  io.read_text(home.calls()) catch io.Error { reason: :missing, .. } {
    fail Refused { reason: "there's no call list until the worker has run" }
  }
}

pub fn release(home: Folder, clerk: Str, station: Str, note: Str, rest: holds.Length) {
  code = station.upper_ascii()
  home.change_book((edit book, now) => {
    if not book.release(code, clerk, note, rest, now) {
      fail Refused { reason: "{clerk} doesn't hold {code}" }
    }
  })

  Console.print("{code} is released.")
}

// Hands a ruling to the worker.
pub fn submit(home: Folder, clerk: Str, station: Str, verdict: Verdict) {
  // Figures that fail would take the station out of the totals.
  claim before io.save(_, _) {
    last rulings.interpret returned found and found.1 is not :failing(_)
  }

  ruling = Ruling { station, verdict, clerk, made: Clock.now() }

  // The worker checks it too, but the clerk should hear of a slip while still on the phone.
  (_, decision) = rulings.interpret(ruling, home.read_election())
  if decision is :failing(mistake) { fail BadRuling { reason: wording.describe(mistake) } }

  code = station.upper_ascii()

  // The book is saved after the ruling, so a crash can't clear a station that has none.
  home.change_book((edit book, now) => {
    book.clear(code, clerk, now)

    // These come first, since a ruling that's gone by now is in one of the batches.
    waiting = waiting_rulings(home)
    batches = journal.count_batches(home.journal())
    stamp = precedence.next_stamp(edit book.last_serial, waiting, batches, now)

    // The worker takes files in the order of their names.
    name = "{stamp.serial}-{codec.hex(Random.bytes(8))}.json"
    io.make_folders(home.rulings())
    io.save("{home.rulings()}/{name}", "{json.encode(Ruling { ..ruling, stamp })}\n")
  })

  Console.print("The ruling on {code} is saved for the worker.")
}
