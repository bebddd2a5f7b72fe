// The layout of an election's folder.
import io
import json
import ./election { Election }
import ./holds { Book }

pub data Folder { top: Path }

pub data DamagedFile { name: Text, reason: Text }

pub fn Folder.inbox(self) -> Path { "{@top}/inbox" }
pub fn Folder.rulings(self) -> Path { "{@top}/rulings" }
pub fn Folder.rejected(self) -> Path { "{@top}/rejected" }
pub fn Folder.journal(self) -> Path { "{@top}/journal" }
pub fn Folder.snapshots(self) -> Path { "{@top}/snapshots" }
pub fn Folder.totals(self) -> Path { "{@top}/totals.csv" }
pub fn Folder.calls(self) -> Path { "{@top}/calls.csv" }
pub fn Folder.holds(self) -> Path { "{@top}/holds.json" }
pub fn Folder.lock(self) -> Path { "{@top}/lock" }

pub fn Folder.read_election(self) -> Election {
  candidates = io.read_text("{@top}/candidates.csv")
  stations = io.read_text("{@top}/stations.csv")
  observers = io.read_text("{@top}/observers.csv")
  Election.read(candidates, stations, observers)
}

// The file is saved whole, so reading it needs no turn.
pub fn Folder.read_book(self) -> Book {
  saved = io.read(@holds()) catch io.Error { reason: :missing, .. } { return Book() }
  json.decode_saved<Book>(saved) catch e { fail DamagedFile { name: "holds.json", reason: "{e}" } }
}

// Clerks' commands take turns here, so each sees all that finished before it. If `change` fails,
// the book stays as it was. Print afterward, or a stuck terminal would hold up every clerk.
pub fn Folder.change_book<R: Owned, E>(self, change: fn(edit Book, Moment) -> R fails E) -> R {
  claim before Folder.read_book(_) { io.lock returned _ }
  claim if succeeds { io.save returned _ }

  // Any user can lock a folder, and it leaves nothing behind.
  _turn = io.lock("{@top}/")
  var book = @read_book()
  now = Clock.now()
  book.catch_up(now)
  outcome = change(edit book, now)
  io.save(@holds(), "{json.encode(book)}\n")
  outcome
}
