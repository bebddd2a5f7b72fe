import ./sample { minute }

const stations: List<Listed> = [
  Listed { code: "GA01", region: "Accra", is_accepted_or_excluded: true, registered: 900 },
  Listed { code: "GA02", region: "Accra", is_accepted_or_excluded: false, registered: 400 },
  Listed { code: "AS01", region: "Ashanti", is_accepted_or_excluded: false, registered: 600 },
  Listed { code: "NR01", region: "Northern", is_accepted_or_excluded: false, registered: 600 },
]

// Returns the station that she gets for ten minutes, or "none".
fn Book.ask(
  edit self,
  at: Int,
  clerk: Str,
  region: Text? = none,
  listed: [Listed] = stations,
) -> Text {
  work = Work { stations: listed, waiting: Set() }
  @hand_out(Request { clerk, region, length: 10m }, work, minute(at)) else "none"
}

test "stations that don't count go first, the largest first, and then in the roster's order" {
  var book = Book()
  expect ["a", "b", "c", "d", "e"].map(clerk => book.ask(0, clerk))
    == ["AS01", "NR01", "GA02", "GA01", "none"]
}

test "a dead phone waits until the others have been tried as often" {
  var book = Book()
  expect [0, 10, 20, 30, 40].map(at => book.ask(at, "Efua"))
    == ["AS01", "NR01", "GA02", "GA01", "AS01"]
  expect book.tries("AS01") == 2 and book.tries("NR01") == 1
}

test "a hold runs from her latest take, and frees the station as it runs out" {
  var book = Book()
  expect book.ask(0, "Ɛfua") == "AS01" and book.ask(9, "ɛFUA ", "Accra") == "AS01"
  expect book.holder("AS01", minute(19) - 1us) == "Ɛfua" and book.tries("AS01") == 1
  expect book.ask(18, "Kojo", "ashanti") == "none" and book.ask(19, "Kojo", "ashanti") == "AS01"
}

test "a hold on a station that has left the list ends, even if there's no other" {
  var book = Book()
  expect book.ask(0, "Efua") == "AS01" and book.ask(1, "Efua", listed: []) == "none"
  expect book.holder("AS01", minute(1)) is none and book.tries("AS01") == 1
}

test "a station whose ruling is waiting is passed over" {
  var book = Book()
  work = Work { stations, waiting: Set.of(["AS01"]) }
  expect book.hand_out(Request { clerk: "Efua", region: none, length: 1m }, work, minute(0))
    == "NR01"
}
