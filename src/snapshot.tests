import ./sample { ama, deliver, empty_tally, esi, kofi, minute, yaw }

test "a snapshot shows the accepted votes and what's missing" {
  var count = empty_tally()
  deliver(edit count, 0, ama, "GA01 ADO 10 BOA 20 REJ 1 TOTAL 31")
  deliver(edit count, 0, kofi, "GA01 ADO 10 BOA 20 REJ 1 TOTAL 31")
  deliver(edit count, 0, esi, "GA02 ADO 50 BOA 50 REJ 0 TOTAL 101")
  deliver(edit count, 0, yaw, "AS01 ADO 300 BOA 200 REJ 5 TOTAL 505")
  expect render(count, minute(1)).trim() == """
    as_of,region,coverage,stations,accepted,incomplete,disputed,excluded,silent,voters,voters_missing,ADO,BOA,rejected,ballots
    1970-01-01T00:01:00.000Z,Greater Accra,50.0%,2,1,1,0,0,0,900,400,10,20,1,31
    1970-01-01T00:01:00.000Z,Ashanti,100.0%,1,1,0,0,0,0,600,0,300,200,5,505
    1970-01-01T00:01:00.000Z,Northern,0.0%,1,0,0,0,0,1,300,300,0,0,0,0
    1970-01-01T00:01:00.000Z,National,50.0%,4,2,1,0,0,1,1800,700,310,220,6,536
    """
}

test "a disputed station adds no votes" {
  var count = empty_tally()
  deliver(edit count, 0, ama, "GA01 ADO 10 BOA 20 REJ 1 TOTAL 31")
  deliver(edit count, 0, kofi, "GA01 ADO 20 BOA 10 REJ 1 TOTAL 31")
  expect render(count, minute(1)).ends_with("National,0.0%,4,0,0,1,0,3,1800,1800,0,0,0,0\n")
}

test "coverage isn't rounded up to 100%" { expect percent(39_999, 40_000) == "99.9%" }
