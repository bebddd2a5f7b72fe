test "observers have to be unanimous" {
  (one, other) = (Sheet([1, 2], 0, 3, 9), Sheet([2, 1], 0, 3, 9))
  expect decide(none, [], false) is :silent and decide(none, [], true) is :incomplete
  expect decide(none, [one], true) == :accepted(one)
  expect decide(none, [one, one], true) == :accepted(one)
  expect decide(none, [one, one, other], true) is :disputed
}

test "a clerk's decision stands, and a report that differs is a conflict" {
  (one, other) = (Sheet([1, 2], 0, 3, 9), Sheet([2, 1], 0, 3, 9))
  expect decide(:confirm(one), [other], true) == :accepted(one)
  expect has_conflict(:confirm(one), [other]) and not has_conflict(:confirm(one), [one])
  expect has_conflict(:exclude, [one]) and not has_conflict(:exclude, [])
}
