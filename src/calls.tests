import ./sample { ama, deliver, empty_tally, kofi, minute, yaw }

fn rows(count: Tally, at: Int) -> Text { render(count, minute(at)).lines()[1..].join("\n") }

fn observers(count: Tally, at: Int) -> List<Text> {
  csv.rows(rows(count, at), ',').map(row => "{row[2]} {row[4]}")
}

test "observers who disagree are listed at once, with what each one said" {
  var count = empty_tally()
  deliver(edit count, 0, ama, "GA01 ADO 10 BOA 20 REJ 1 TOTAL 31")
  expect rows(count, 0) == ""
  deliver(edit count, 0, kofi, "GA01 ADO 20 BOA 10 REJ 1 TOTAL 31")
  expect rows(count, 0) == """
    GA01,Greater Accra,Ama,024 000 0001,conflict,,ADO 10 BOA 20 REJ 1 TOTAL 31,Kofi: ADO 20 BOA 10 REJ 1 TOTAL 31,disputed
    GA01,Greater Accra,Kofi,024 000 0002,conflict,,ADO 20 BOA 10 REJ 1 TOTAL 31,Ama: ADO 10 BOA 20 REJ 1 TOTAL 31,disputed
    """
}

test "a problem is listed once it's overdue, until it's put right" {
  var count = empty_tally()
  deliver(edit count, 0, yaw, "AS01 1/2 ADO 5 BOA 6")
  expect rows(count, 29) == ""
  expect rows(count, 30)
    == "AS01,Ashanti,Yaw,024 000 0004,not_texted,Still missing 2/2,,,incomplete"
  deliver(edit count, 31, yaw, "AS01 2/2 REJ 0 TOTAL 11")
  expect rows(count, 31) == ""
}

test "a silent station's observers are listed from when reports are due, until one of them texts" {
  timing = query.Timing { part_wait: 3m, escalate_after: 30m, reports_due: minute(10) }
  var count = Tally(sample.small_election(), timing)
  deliver(edit count, 0, sample.esi, "hello")
  deliver(edit count, 0, yaw, "OK")
  expect rows(count, 9) == ""
  expect observers(count, 10) == ["Ama silent", "Kofi silent", "Yaw silent", "Fuseini silent"]
  deliver(edit count, 11, kofi, "hello")
  expect observers(count, 11) == ["Yaw silent", "Fuseini silent"]
}
