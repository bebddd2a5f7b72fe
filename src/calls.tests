import ./events { AttemptEnd, AttemptStart, Ruling }
import ./query
import ./sample { ama, deliver, empty_tally, kofi, minute, yaw }

fn rows(count: Tally, at: Int) -> Text { render(count, Book(), minute(at)).lines()[1..].join("\n") }

fn observers(count: Tally, at: Int) -> List<Text> {
  csv.rows(rows(count, at), ',').map(row => "{row[2]} {row[4]}")
}

test "observers who disagree are listed at once, with what each one said" {
  var count = empty_tally()
  deliver(edit count, 0, ama, "GA01 ADO 10 BOA 20 REJ 1 TOTAL 31")
  expect rows(count, 0) == ""
  deliver(edit count, 0, kofi, "GA01 ADO 20 BOA 10 REJ 1 TOTAL 31")
  expect rows(count, 0) == """
    GA01,Greater Accra,Ama,024 000 0001,conflict,,ADO 10 BOA 20 REJ 1 TOTAL 31,Kofi: ADO 20 BOA 10 REJ 1 TOTAL 31,disputed,,0,
    GA01,Greater Accra,Kofi,024 000 0002,conflict,,ADO 20 BOA 10 REJ 1 TOTAL 31,Ama: ADO 10 BOA 20 REJ 1 TOTAL 31,disputed,,0,
    """
}

test "a problem is listed once it's overdue, until it's put right" {
  var count = empty_tally()
  deliver(edit count, 0, yaw, "AS01 1/2 ADO 5 BOA 6")
  expect rows(count, 29) == ""
  expect rows(count, 30)
    == "AS01,Ashanti,Yaw,024 000 0004,not_texted,Still missing 2/2,,,incomplete,,0,"
  deliver(edit count, 31, yaw, "AS01 2/2 REJ 0 TOTAL 11")
  expect rows(count, 31) == ""
}

test "a silent station's observers are listed from when reports are due, until one of them texts" {
  timing = query.Timing { part_wait: 3m, escalate_after: 30m, reports_due: minute(10) }
  var count = Tally(sample.small_election(), timing)
  deliver(edit count, 0, sample.esi, "hello")
  deliver(edit count, 0, yaw, "OK")
  expect rows(count, 9) == ""
  expect observers(count, 10) == ["Ama silent", "Kofi silent", "Yaw silent", "Fuseini silent"]
  deliver(edit count, 11, kofi, "hello")
  expect observers(count, 11) == ["Yaw silent", "Fuseini silent"]
}

test "a station's rows are read back just as they're listed, whatever is in their cells" (
  name: Text,
  region: Text,
) {
  code = each("GA01", "007", "1E5", "TRUE", "123456789012")
  sign = each("", "=", "'", "'=", "a,-", "\"\n")
  var stations = csv.Writer.for_programs(','), people = csv.Writer.for_programs(',')
  stations.write_row(["station", "region", "registered"])
  stations.write_row([code, "{sign}{region}.", "5"])
  people.write_row(["phone", "name", "station"])
  for number in [ama, kofi] { people.write_row([number, "{sign}{name}", code]) }
  roster = Election.read(sample.candidates, stations.take_text(), people.take_text())
  timing = query.Timing { part_wait: 3m, escalate_after: 30m, reports_due: minute(0) }

  file = render(Tally(roster, timing), Book(), minute(0))
  expect excerpt(file, code, book_cells(Book(), code, minute(0))) == file
  expect stations_in(file, roster)
    == [Listed { code, region: roster.regions[0], is_accepted_or_excluded: false, registered: 5 }]
}

const counted = "GA01 ADO 10 BOA 20 REJ 1 TOTAL 31"
const agreeing_part = "GA01 1/2 ADO 10 BOA 20"

fn ask_ama(edit count: Tally, at: Int, delivery: events.Delivery) {
  question = count.next_question(minute(at)) else panic("she's due a question")
  _ = count.apply(:attempt_end(AttemptEnd { to: ama, question: question.id, delivery }), minute(at))
}

test "a covered problem is listed only if its question had already gone out" {
  delivery = each(events.Delivery.all)
  var count = empty_tally()
  deliver(edit count, 0, ama, agreeing_part)
  ask_ama(edit count, 3, delivery)
  deliver(edit count, 4, kofi, counted)
  expect rows(count, 29) == "" and count.next_question(minute(30)) is none
  expect observers(count, 30) == if delivery is :sent { ["Ama unanswered"] } else { List() }
}

test "a reply that leaves only a covered problem doesn't end the clerks' chase" {
  var count = empty_tally()
  deliver(edit count, 0, kofi, counted)
  deliver(edit count, 0, ama, "GA01 ADO 10 BOA 20")
  ask_ama(edit count, 0, :sent)
  deliver(edit count, 1, ama, agreeing_part)
  expect rows(count, 29) == "" and count.next_question(minute(30)) is none
  expect observers(count, 30) == ["Ama unanswered"]
}

test "a slow reply about a problem that has ended doesn't list her for the next one" {
  var count = empty_tally()
  deliver(edit count, 0, ama, "hello")
  question = count.next_question(minute(0)) else panic("she's due a question")
  _ = count.apply(:attempt_start(AttemptStart { to: ama }), minute(0))
  ruling = Ruling {
    station: "GA01",
    verdict: :confirm(counted[5..]),
    clerk: "Efua",
    made: minute(1),
  }

  _ = count.apply(:ruling(ruling), minute(1))
  deliver(edit count, 2, ama, agreeing_part)
  _ = count.apply(
    :attempt_end(AttemptEnd { to: ama, question: question.id, delivery: :sent }),
    minute(2),
  )
  expect rows(count, 99) == ""
}

test "a part that agrees doesn't end the chase of a report that differed" {
  var count = empty_tally()
  deliver(edit count, 0, kofi, counted)
  deliver(edit count, 0, ama, "GA01 ADO 10 BOA 2 REJ 1 TOTAL 31")
  ask_ama(edit count, 0, :sent)
  deliver(edit count, 1, ama, agreeing_part)
  expect observers(count, 30) == ["Ama not_texted"] and count.next_question(minute(30))?.to == ama
}

test "a problem that stops being covered is chased by its first deadlines" {
  var count = empty_tally()
  deliver(edit count, 0, kofi, counted)
  deliver(edit count, 0, ama, agreeing_part)
  deliver(edit count, 2, kofi, "GA01 ADO 20 BOA 10 REJ 1 TOTAL 31")
  expect count.next_question(minute(2)) is none and count.next_question(minute(3))?.to == ama
  expect rows(count, 29) == "" and observers(count, 30) == ["Ama not_texted"]
}

test "a conflict's row still shows a covered problem" {
  var count = empty_tally()
  verdict = events.Verdict.confirm("ADO 10 BOA 20 REJ 1 TOTAL 31")
  ruling = Ruling { station: "GA01", verdict, clerk: "Efua", made: minute(0) }
  _ = count.apply(:ruling(ruling), minute(0))
  deliver(edit count, 1, ama, agreeing_part)
  deliver(edit count, 1, kofi, "GA01 ADO 20 BOA 10 REJ 1 TOTAL 31")
  expect count.next_question(minute(30)) is none
  expect rows(count, 1).lines()[0]
    == "GA01,Greater Accra,Ama,024 000 0001,conflict,Still missing 2/2,,Kofi: ADO 20 BOA 10 REJ 1 TOTAL 31,accepted,,0,"
}
