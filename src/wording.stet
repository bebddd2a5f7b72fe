// Puts a Problem into words. A question is plain ASCII and fits in one SMS, so that it takes one
// turn on the outgoing channel.
import ./election { rejected_label, total_label }
import ./report { Position, Problem }

const max_quoted = 16
const max_listed = 5

pub fn question(station_code: Str, problem: Problem) -> Text {
  "{station_code}: {describe(problem)}. {request(station_code, problem)}."
}

pub fn describe(problem: Problem) -> Text {
  match problem {
    :wrong_station("") => "The text was empty"
    :wrong_station(typed) => "The text began with {quote(typed)}"
    :bad_position(typed) => "{quote(typed)} is not a part number"
    :unreadable(_, :unknown_label(word)) => "{quote(word)} is not a label on the form"
    :unreadable(_, :bad_number(label, "")) => "{label} has no number"
    :unreadable(_, :bad_number(label, typed)) =>
      "{quote(typed)} for {label} is not one plain number"
    :missing_parts(numbers, of) =>
      "Still missing {first_few(numbers.map(number => "{number}/{of}"))}"
    :missing_figures(labels) => "No figure for {first_few(labels)}"
    :repeated_figure(label) => "{label} is given more than once"
    :mismatch(:wrong_sum(sum, total)) =>
      "The votes and {rejected_label} add up to {sum}, but {total_label} is {total}"
    :mismatch(:over_register(total, registered)) =>
      "{total_label} is {total}, but only {registered} voters are registered"
  }
}

fn request(station_code: Str, problem: Problem) -> Text {
  match problem {
    :wrong_station(_) => "Begin each text with your own station code, {station_code}"
    :bad_position(_) => "Number your parts like {station_code} 1/2 and {station_code} 2/2"
    :unreadable(Position { number, of }, _) if of > 1 => "Please resend part {number}/{of}"
    :missing_parts(_, _) => "Please send each missing part"
    :missing_figures(_) => "Please resend the whole report, with any zeros"
    :unreadable(_, _) | :repeated_figure(_) | :mismatch(_) =>
      "Please check the sheet and resend the whole report"
  }
}

// Some characters would make the network split the SMS, so only plain ones are echoed.
fn quote(typed: Str) -> Text {
  var shown = ""
  for char in typed.chars {
    if shown.size == max_quoted { return "'{shown}...'" }
    is_plain = char is 'A'..='Z' | '0'..='9' | ' ' | '.' | '/' | '+' | '-' | '*' | '#'
    shown.push_char(if is_plain { char } else { '?' })
  }

  "'{shown}'"
}

fn first_few(items: [Text]) -> Text {
  listed = items.first_items(max_listed).join(", ")
  if items.size > max_listed { "{listed} and {items.size - max_listed} more" } else { listed }
}
