import ./sample { candidates, observers, small_election, stations }

test "stations and observers are found however they're spelled" {
  election = small_election()
  expect election.labels() == ["ADO", "BOA", "REJ", "TOTAL"]
  expect election.find_station("as01") == 2 and election.find_station("AS02") is none
  expect election.find_observer("233240000002") == 1
  expect election.find_observer("0249999999") is none
}

test "the roster's files may begin with a byte-order mark" {
  marked = [candidates, stations, observers].map(file => "\u{feff}{file}")
  expect Election.read(marked[0], marked[1], marked[2]) == small_election()
}

test "a region's name in another case is the same region" {
  election = Election.read(candidates, "{stations}AS02, ASHANTI ,10\n", observers)
  expect election.regions == ["Greater Accra", "Ashanti", "Northern"]
  expect election.stations[4].region == 1
}

test "a candidate's code can't be mistaken for anything else" {
  row = each("ado,Again", "REJ,Reserved", "TOTAL,Reserved", "A1,Digit", ",Blank", "ABCDEFGHI,Long")
  expect Election.read("{candidates}{row}", stations, observers) fails BadRoster {
    file: "candidates.csv",
    ..,
  }
}

test "a station is listed once, with a region and a register" {
  row = each("ga01,Volta,5", "V 1,Volta,5", "V1,,5", "V1,national,5", "V1,Volta,-5", "V1,Volta")
  expect Election.read(candidates, "{stations}{row}", observers) fails BadRoster {
    file: "stations.csv",
    ..,
  }

  expect Election.read(candidates, "station,region,registered\n", observers) fails BadRoster {
    file: "stations.csv",
    reason: "it has no rows",
  }
}

test "a phone belongs to one observer at one known station" {
  row = each("+233240000001,Ama,GA02", "024,Abena,GA01", "0240000009,Abena,XX01")
  expect Election.read(candidates, stations, "{observers}{row}") fails BadRoster {
    file: "observers.csv",
    ..,
  }
}
