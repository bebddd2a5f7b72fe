const candidates: List<Text> = ["ADO", "BOA"]
const all_labels: List<Text> = ["ADO", "BOA", "REJ", "TOTAL"]

fn reading(text: Str) -> Reading { read_text(text, "GA01", all_labels) }

fn sheet_of(text: Str) -> Sheet {
  match reading(text) {
    :part(_, :figures(figures)) => assemble(figures, candidates, 500)
    :part(position, :typo(typo)) => fail Problem.unreadable(position, typo)
    :unplaced(problem) => fail problem
  }
}

test "case, order and punctuation don't matter" {
  text = each(
    "GA01 ADO 120 BOA 98 REJ 3 TOTAL 221",
    " ga01: ado=120, boa=098;\nrej 3, total 221. ",
    "GA01 TOTAL 221 BOA 98 REJ 3 ADO 120",
  )
  expect sheet_of(text) == Sheet([120, 98], 3, 221, 500)
}

test "a mistyped number isn't guessed, even when the total gives it away" {
  typed = each("12O", "I20", "+120", "-120", "120.0", "1 20", "12?", "١٢٠", "99999999999999999999")
  expect sheet_of("GA01 ADO {typed} BOA 98 REJ 3 TOTAL 221") fails problem
    and problem == :unreadable(Position {}, :bad_number("ADO", typed))
}

test "a figure that's left out isn't taken for zero" {
  expect sheet_of("GA01 ADO 120 TOTAL 120") fails :missing_figures(["BOA", "REJ"])
}

test "each other mistake is named" {
  expect sheet_of("") fails :wrong_station("")
  expect sheet_of("GA02 ADO 1 BOA 1 REJ 0 TOTAL 2") fails :wrong_station("GA02")
  expect sheet_of("GA01 AD0 1") fails :unreadable(_, :unknown_label("AD0"))
  expect sheet_of("GA01 ADO 1 BOA") fails :unreadable(_, :bad_number("BOA", ""))
  expect sheet_of("GA01 ADO 1 ADO 2 BOA 1 REJ 0 TOTAL 2") fails :repeated_figure("ADO")
  expect sheet_of("GA01 ADO 1 BOA 1 REJ 0 TOTAL 3") fails :mismatch(:wrong_sum(2, 3))
}

test "a part says where it belongs" {
  expect reading("GA01 2/3 BOA 98")
    == :part(Position { number: 2, of: 3 }, :figures([Figure { label: "BOA", count: 98 }]))
  marker = each("3/2", "0/2", "1/", "/2", "1/100", "I/2")
  expect reading("GA01 {marker} BOA 98") == :unplaced(:bad_position(marker))
}

test "no slip of one key changes a figure unnoticed" {
  text = "GA01 ADO 120 BOA 98 REJ 3 TOTAL 221"
  meant = sheet_of(text)
  for at in 0..text.size {
    for key in ["", "0", "1", "9", "O", " ", ",", ".", "/", "-"] {
      for resume in [at, at + 1] {
        found = sheet_of("{text[..at]}{key}{text[resume..]}") catch _ { continue }
        expect found == meant
      }
    }
  }
}

test "any text is read or refused" (text: Text) {
  _ = sheet_of(text) catch _ {}
  _ = sheet_of("GA01 ADO {text}") catch _ {}
}
