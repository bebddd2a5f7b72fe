import ./sample { candidates, observers, small_election, stations }

test "stations and observers are found however they're spelled" {
  election = small_election()
  expect election.labels() == ["ADO", "BOA", "REJ", "TOTAL"]
  expect election.find_station("as01") == 2 and election.find_station("AS02") is none
  expect election.find_observer("233240000002") == 1
  expect election.find_observer("0249999999") is none
}

test "the roster's files may begin with a byte-order mark" {
  marked = [candidates, stations, observers].map(file => "\u{feff}{file}")
  expect Election.read(marked[0], marked[1], marked[2]) == small_election()
}

test "a region's name in another case is the same region" {
  election = Election.read(candidates, "{stations}AS02, ASHANTI ,10\n", observers)
  expect election.regions == ["Greater Accra", "Ashanti", "Northern"]
  expect election.stations[4].region == 1
}

table Name   | text: Str {
  capital    | "Ɔti"
  small      | "ɔti"
  plain      | "Oti"
  accented   | "Bol\u{e9}"
  decomposed | "BOLE\u{301}"
  two_words  | "Upper East"
  nation     | "national"
  blank      | ""
}

table Padding | text: Str {
  bare        | ""
  space       | " "
  no_break    | "\u{a0}"
  mixed       | "\u{2003} \u{3000}"
}

test "names are one region exactly if they differ only in case, spacing or how an accent is typed" {
  (one, other, padding) = (each(Name.all), each(Name.all), each(Padding.all))
  is_respelled = (one, other) is (:capital, :small)
    | (:small, :capital)
    | (:accented, :decomposed)
    | (:decomposed, :accented)
  expect is_same_region(one.text, "{padding.text}{other.text}{padding.text}")
    == (one == other or is_respelled)
}

test "stations share a region exactly if take would give out both for one name" (
  first: (Padding, Name, Padding),
  rest: List<(Padding, Name, Padding)>,
) {
  cells = [first] + rest
  typed = cells.map(((before, name, after)) => "{before.text}{name.text}{after.text}")
  lines = List.filled_by(typed.size, at => "S{at},{typed[at]},5\n").join("")
  file = "station,region,registered\n{lines}"
  people = "phone,name,station\n0240000001,Ama,S0\n"
  if cells.any(((_, name, _)) => name is :nation | :blank) {
    expect Election.read(candidates, file, people) fails BadRoster { file: "stations.csv", .. }
    return
  }

  election = Election.read(candidates, file, people)
  for at, station in election.stations {
    earliest = typed.find_where(other => is_same_region(other, typed[at])) else at
    expect station.region == election.stations[earliest].region
    expect election.regions[station.region] == cells[earliest].1.text
    expect election.has_region(typed[at])
  }
}

test "a candidate's code can't be mistaken for anything else" {
  row = each("ado,Again", "REJ,Reserved", "TOTAL,Reserved", "A1,Digit", ",Blank", "ABCDEFGHI,Long")
  expect Election.read("{candidates}{row}", stations, observers) fails BadRoster {
    file: "candidates.csv",
    ..,
  }
}

test "a station is listed once, with a region and a register" {
  row = each("ga01,Volta,5", "V 1,Volta,5", "V1,,5", "V1,national,5", "V1,Volta,-5", "V1,Volta")
  expect Election.read(candidates, "{stations}{row}", observers) fails BadRoster {
    file: "stations.csv",
    ..,
  }

  expect Election.read(candidates, "station,region,registered\n", observers) fails BadRoster {
    file: "stations.csv",
    reason: "it has no rows",
  }
}

test "a phone belongs to one observer at one known station" {
  row = each("+233240000001,Ama,GA02", "024,Abena,GA01", "0240000009,Abena,XX01")
  expect Election.read(candidates, stations, "{observers}{row}") fails BadRoster {
    file: "observers.csv",
    ..,
  }
}
