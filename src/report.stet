// Reads a report such as "GA01 ADO 120 BOA 98 REJ 3 TOTAL 221", or a part of one such as
// "GA01 1/2 ADO 120 BOA 98". Whatever isn't plainly a label and a number is a Problem.
import ./election { rejected_label, total_label }
import ./sheet { Count, Mismatch, Sheet }

pub data Figure { label: Text, count: Count }

pub type PartNumber = Int where 1 <= it <= 99

// A whole report is part 1 of 1.
pub data Position { number: PartNumber = 1, of: PartNumber = 1 } where number <= of

pub type Typo = unknown_label(word: Text) | bad_number(label: Text, typed: Text)
pub type Content = figures(List<Figure>) | typo(Typo)

pub type Reading = part(Position, Content) | unplaced(Problem)

pub type Problem =
  | wrong_station(typed: Text)
  | bad_position(typed: Text)
  | unreadable(Position, Typo)
  | missing_parts(numbers: List<Int>, of: Int)
  | missing_figures(labels: List<Text>)
  | repeated_figure(label: Text)
  | mismatch(Mismatch)

// A full stop or a hyphen isn't one of these, since "1.5" and "-5" mustn't be read as counts.
const separators = ascii_set(" \t\r\n,;:=")

pub fn words_of(text: Str) -> List<Text> {
  sentence = text.trim().trim_suffix(".")
  sentence.split_in(separators).filter(word => not word.is_empty()).map(word => word.upper_ascii())
}

// Reads a text from someone who may report only on `station_code`.
pub fn read_text(text: Str, station_code: Str, labels: [Text]) -> Reading {
  claim if result is :part(_, _) { words_of(text).first() == station_code }

  // The figures are all the words after the code and any part number.
  claim if result is :part(_, :figures(found)) {
    typed = words_of(text)
    start = if typed.get(1) is some(second) and second.has('/') { 2 } else { 1 }
    start + 2 * found.size == typed.size and is_as_typed(found, typed[start..])
  }

  words = words_of(text)
  first = words.first() else return :unplaced(:wrong_station(""))
  if first != station_code { return :unplaced(:wrong_station(first)) }
  if words.get(1) is some(marker) and marker.has('/') {
    position = read_position(marker) else return :unplaced(:bad_position(marker))
    return :part(position, read_figures(words[2..], labels))
  }

  :part(Position {}, read_figures(words[1..], labels))
}

fn read_position(marker: Str) -> Position? {
  (before, after) = marker.cut('/')
  number = try PartNumber.of(try before.parse_digits(10))
  of = try PartNumber.of(try (try after).parse_digits(10))
  if number <= of { Position { number, of } } else { none }
}

pub spec fn is_as_typed(figures: [Figure], words: [Text]) -> Bool {
  2 * figures.size <= words.size and every at, figure in figures {
    words[2 * at] == figure.label and words[2 * at + 1].bytes.parse_digits(10) == figure.count
  }
}

pub fn read_figures(words: [Text], labels: [Text]) -> Content {
  // No word is skipped, and each count is just the digits that follow its label.
  claim if result is :figures(found) { 2 * found.size == words.size and is_as_typed(found, words) }

  // Labels that each have one plain number are never questioned.
  spec is_plain = words.size % 2 == 0 and every at in 0..words.size / 2 {
    labels.has(words[2 * at])
      and words[2 * at].bytes.parse_digits(10) is none
      and words[2 * at + 1].bytes.parse_digits(10) is some(count)
      and count <= 999_999_999
  }

  claim if is_plain { result is :figures(_) }

  var figures = List<Figure>()
  while 2 * figures.size < words.size {
    at = 2 * figures.size
    label = words[at]
    if not labels.has(label) { return :typo(:unknown_label(label)) }
    digits = words.get(at + 1) else return :typo(:bad_number(label, ""))
    count = read_count(digits) else return :typo(:bad_number(label, digits))

    // "1,200" or "1 200" could be one number, or two that have lost a label.
    if words.get(at + 2) is some(next) and read_count(next) is not none {
      return :typo(:bad_number(label, "{digits} {next}"))
    }

    figures.push(Figure { label, count })
  }

  :figures(figures)
}

fn read_count(digits: Str) -> Count? { Count.of(try digits.parse_digits(10)) }

// Whether the sheet has that count in that label's place.
pub spec fn shows(sheet: Sheet, figure: Figure, candidates: [Text]) -> Bool {
  (figure.label == rejected_label and figure.count == sheet.rejected)
    or (figure.label == total_label and figure.count == sheet.total)
    or any at, count in sheet.votes { figure.label == candidates.get(at) and figure.count == count }
}

spec fn spell_out(figures: [Figure], sheet: Sheet, candidates: [Text]) -> Bool {
  sheet.votes.size == candidates.size
    and give_once(figures, rejected_label, sheet.rejected)
    and give_once(figures, total_label, sheet.total)
    and every at, count in sheet.votes { give_once(figures, candidates[at], count) }
}

spec fn give_once(figures: [Figure], label: Str, count: Count) -> Bool {
  figures.count(figure => figure.label == label) == 1
    and every figure in figures { figure.label != label or figure.count == count }
}

// Checks the figures from all of a report's parts. Fails with the Problem if they make no Sheet.
pub fn assemble(figures: [Figure], candidates: [Text], registered: Count) -> Sheet {
  // Each count goes to the label that it was typed after.
  claim if succeeds {
    result.votes.size == candidates.size
      and every at, count in result.votes { figures.has(Figure { label: candidates[at], count }) }
  }

  claim if succeeds {
    figures.has(Figure { label: rejected_label, count: result.rejected })
  }

  claim if succeeds {
    figures.has(Figure { label: total_label, count: result.total })
  }

  claim if succeeds { result.total <= registered }

  // Figures that give each of a good sheet's counts once are never refused.
  claim every meant: Sheet {
    if spell_out(figures, meant, candidates) and meant.total <= registered {
      succeeds and result == meant
    }
  }

  labels: List<Text> = candidates + [rejected_label, total_label]
  missing = labels.filter(label => not figures.any(figure => figure.label == label))
  if not missing.is_empty() { fail Problem.missing_figures(missing) }

  var votes = List<Count>()
  for candidate in candidates { votes.push(only_count(figures, candidate)) }
  rejected = only_count(figures, rejected_label)
  total = only_count(figures, total_label)
  Sheet(votes, rejected, total, registered) catch mismatch { fail Problem.mismatch(mismatch) }
}

fn only_count(figures: [Figure], label: Str) -> Count {
  claim if succeeds { figures.has(Figure { label, count: result }) }

  if figures.count(figure => figure.label == label) > 1 { fail Problem.repeated_figure(label) }
  found = figures.first_where(figure => figure.label == label) else panic("no label is missing")
  found.count
}

pub fn figures_of(sheet: Sheet, candidates: [Text]) -> List<Figure> {
  claim every figure: Figure { result.has(figure) == shows(sheet, figure, candidates) }

  var figures = List<Figure>()
  for at, count in sheet.votes { figures.push(Figure { label: candidates[at], count }) }
  figures.push(Figure { label: rejected_label, count: sheet.rejected })
  figures.push(Figure { label: total_label, count: sheet.total })
  figures
}

pub fn text_of(sheet: Sheet, candidates: [Text]) -> Text {
  figures_of(sheet, candidates).map(figure => "{figure.label} {figure.count}").join(" ")
}
