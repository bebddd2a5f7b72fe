test "votes and rejected ballots have to make the total" {
  expect Sheet([120, 98], 3, 221, 500).total == 221
  expect Sheet([120, 89], 3, 221, 500) fails :wrong_sum(212, 221)
  expect Sheet([120, 98], 3, 218, 500) fails :wrong_sum(221, 218)
}

test "turnout can be anything from nobody to everybody" {
  expect Sheet([0, 0], 0, 0, 500).total == 0
  expect Sheet([500, 0], 0, 500, 500).total == 500
  expect Sheet([500, 0], 1, 501, 500) fails :over_register(501, 500)
}
