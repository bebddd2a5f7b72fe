// How the roster names its regions, and what happens when it's corrected during the count.
import server/scenarios { HostProcess, Peers, run_command, wait, write_file }
import ../election { Election }
import ../query { Timing }
import ../sample { ama, esi, kofi, posted, swapped }
import ../tally { Tally }
import ./ga01 {
  confirm_and_wait, expect_disputed, just_ga01, report_and_wait, start_and_wait, with_one_station,
}
import ./machine {
  FakeGateway, call_details, calls, drop_text, national, start_worker, stop, totals, with_election,
}

with scenarios, Peers = FakeGateway {}

const larger = "ADO 220 BOA 98 REJ 3 TOTAL 321"
const over_register = "The ruling fails: TOTAL is 321, but only 300 voters are registered"

// Restarts the worker with one of the roster's files changed, and returns all that Esi was asked.
fn asked_around_change(text: Str, file: Str, contents: Str) -> List<Text> {
  with_election(() => {
    drop_text("a", esi, text)
    first = start_worker("--snapshot-every 5s")
    wait(4s)
    stop(first)
    write_file("vote/{file}", contents)
    second = start_worker("--snapshot-every 5s")
    wait(4s)
    stop(second)
  })

  expect Peers.times.size == Peers.delivered.size
  Peers.delivered.values().map(question => question.text)
}

fn restart_with_register(worker: HostProcess, voters: Int) -> HostProcess {
  stop(worker)
  write_file("vote/stations.csv", just_ga01(voters))
  start_and_wait()
}

test "a region has one row, however its name is spelled" {
  (first, second, name) = each(("Ɔti", "ɔti", "Ɔti"), ("Accra\u{a0}", "Accra", "Accra"))
  with_one_station(() => {
    write_file(
      "vote/stations.csv",
      "station,region,registered\nGA01,{first},900\nAS01,{second},600\n",
    )
    drop_text("a", kofi, "GA01 {posted}")
    stop(start_and_wait())
    expect totals("region coverage stations voters_missing")
      == ["{name}|50.0%|2|600", "National|50.0%|2|600"]
  })
}

test "a region that's blank or the nation's name is refused, whatever spaces it has" {
  region = each("National\u{a0}", "\u{a0}")
  with_one_station(() => {
    write_file(
      "vote/stations.csv",
      "station,region,registered\nGA01,Accra,900\nAS01,{region},600\n",
    )
    expect run_command("exclude vote GA01 --clerk Efua") == scenarios.CommandResult {
      exit_code: 1,
      stderr: "tally: stations.csv: AS01 needs a region\n",
    }
  })
}

test "an observer who's added to the roster needn't send again" {
  with_election(() => {
    drop_text("a", "0209999999", "GA01 {posted}")
    first = start_worker("--snapshot-every 5s")
    wait(2s)
    stop(first)
    write_file("vote/observers.csv", "{sample.observers}0209999999,Abena,GA01\n")
    second = start_worker("--snapshot-every 5s")
    wait(2s)
    expect national() == "120|98|3|221"
    stop(second)
  })
}

test "a mistake that a corrected roster brings to light is asked about" {
  moved = sample.observers.replace("GA02", "GA01")
  asked = asked_around_change("GA01 ADO 1 BOA 1 REJ 1 TOTAL 4", "observers.csv", moved)
  expect asked.size == 2 and asked[1].contains("add up to 3, but TOTAL is 4")
}

test "after any change to the roster, she's asked just once about the problem that she then has" {
  text = each("hello", "GA01 ADO 1", "GA02 ADO 1", "GA02 ADO 450 BOA 0 REJ 0 TOTAL 450")
  candidates = "{sample.candidates}OWU,Yaa Owusu\n"
  stations = sample.stations.replace("400", "420")
  observers = sample.observers.replace("GA02", "GA01")
  (file, contents, roster) = each(
    ("candidates.csv", candidates, Election.read(candidates, sample.stations, sample.observers)),
    ("stations.csv", stations, Election.read(sample.candidates, stations, sample.observers)),
    ("observers.csv", observers, Election.read(sample.candidates, sample.stations, observers)),
  )

  var due = List<Text>()
  for in_force in [sample.small_election(), roster] {
    var count = Tally(in_force, Timing { part_wait: 3m, escalate_after: 30m })
    sample.deliver(edit count, 0, esi, text)
    if count.next_question(sample.minute(0)) is some(question) { due.push_unique(question.text) }
  }

  expect asked_around_change(text, file, contents) == due
}

test "an overruled report doesn't come back when the clerk's figures stop passing" {
  with_one_station(() => {
    first = start_and_wait()
    report_and_wait(kofi, posted)
    confirm_and_wait(larger)
    second = restart_with_register(first, 300)
    expect_disputed(300)
    expect calls(call_details)
      == ["Kofi|conflict|{over_register}||", "Ama|conflict|{over_register}||"]

    expect second.stderr().contains("a ruling on GA01 by Efua fails")

    report_and_wait(ama, swapped)
    expect_disputed(300)
    expect calls(call_details) == [
      "Kofi|conflict|{over_register}||Ama: {swapped}",
      "Ama|conflict|{over_register}|{swapped}|",
    ]

    confirm_and_wait(swapped)
    expect national() == "98|120|3|221" and calls().is_empty()
    stop(second)
  })
}

test "a ruling that stops passing doesn't revive an earlier one, and counts once it passes again" {
  with_one_station(() => {
    first = start_and_wait()
    confirm_and_wait(posted)
    confirm_and_wait(larger)
    second = restart_with_register(first, 300)
    expect_disputed(300)
    third = restart_with_register(second, 500)
    expect national() == "220|98|3|321" and calls().is_empty()
    stop(third)
  })
}
