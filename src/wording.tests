import ./election { max_candidate_code, max_station_code }

test "a question says what's wrong and what to send" {
  expect question("GA01", :mismatch(:wrong_sum(212, 221)))
    == "GA01: The votes and REJ add up to 212, but TOTAL is 221. "
      + "Please check the sheet and resend the whole report."
  expect question("GA01", :unreadable(Position { number: 1, of: 2 }, :bad_number("ADO", "12O")))
    == "GA01: '12O' for ADO is not one plain number. Please resend part 1/2."
  expect question("GA01", :missing_parts([1, 3], 3))
    == "GA01: Still missing 1/3, 3/3. Please send each missing part."
  expect question("GA01", :wrong_station("GA1Ɔ"))
    == "GA01: The text began with 'GA1?'. Begin each text with your own station code, GA01."
}

test "the longest question of each kind fits in one SMS" {
  label = "W".repeat(max_candidate_code)
  typed = each("X", "Ɛ", "\n").repeat(500)
  position = each(Position {}, Position { number: 99, of: 99 })
  problems: List<Problem> = [
    :wrong_station(typed),
    :bad_position(typed),
    :unreadable(position, :unknown_label(typed)),
    :unreadable(position, :bad_number(label, typed)),
    :missing_parts(List.filled(98, 98), 99),
    :missing_figures(List.filled(1000, label)),
    :repeated_figure(label),
    :mismatch(:wrong_sum(Int.max_value(), 999_999_999)),
    :mismatch(:over_register(999_999_999, 999_999_998)),
  ]
  for problem in problems {
    text = question("W".repeat(max_station_code), problem)
    expect text.size <= 160 and text.bytes.all(byte => byte is ' '..='z')
  }
}
