// How the clerks share out the calls: holds, rests, tries and notes.
import json
import sim
import tasks
import time
import server/scenarios {
  CommandResult, HostProcess, Peers, read_file, run_command, start_command, wait, write_file,
}
import ../events { Ruling }
import ../sample { ama, esi, kofi, posted, swapped, wrong_sum, yaw }
import ./machine {
  FakeGateway, calls, calls_heading, cells, drop_text, kill, national, now, start_worker, stop,
  with_election,
}

with scenarios, Peers = FakeGateway {}

const stations = """
  station,region,registered
  GA01,Accra,900
  GA02,Accra,400
  AS01,Ashanti,600
  NR01,Northern,600
  NR02,Northern,800
  """

const observers = """
  phone,name,station
  0240000002,Kofi,GA01
  0240000001,Ama,GA01
  0240000003,Esi,GA02
  0240000004,Yaw,AS01
  0240000005,Fuseini,NR01
  """

const nothing = "No station to call."
const others: List<Text> = ["Kojo", "Abena", "Akua", "Kwame"]
const yaw_for_efua = "{calls_heading}\nAS01,Ashanti,Yaw,024 000 0004,silent,,,,silent,Efua,1,\n"
const release_as01 = `release vote as01 --clerk Efua --note "phone off"`
const confirm_as01 = "confirm vote AS01 \"{posted}\" --clerk Kojo"
const in_ashanti = "--region Ashanti"
const standings_and_votes = "accepted incomplete disputed excluded silent ADO BOA rejected ballots"

// Starts a worker that lists each problem at once. Reports are due that long from now, if at all.
fn start_listing(due_in: Duration? = -1h) -> HostProcess {
  option = due_in.map(length => "--reports-due {time.format(now() + length)}") else ""
  start_worker("--escalate-after 1ms --text-gap 1ms {option}")
}

// Waits until the worker has taken what's waiting, and listed the calls again.
fn wait_for_list() { wait(7s) }

// Kofi's report counts, and Ama and Esi have been asked about theirs.
fn with_evening(due_in: Duration? = -1h, scene: fn(HostProcess)) {
  with_election(stations, observers, () => {
    drop_text("kofi", kofi, "GA01 {posted}")
    drop_text("ama", ama, "GA01 {wrong_sum}")
    drop_text("esi", esi, "GA02 {wrong_sum}")
    worker = start_listing(due_in)
    wait_for_list()
    scene(worker)
  })
}

// Returns what `take` prints.
fn shown(clerk: Str, options: Str = "") -> Text {
  ran = run_command("take vote --clerk {clerk} {options}")
  expect ran.exit_code == 0 and ran.stderr == ""
  ran.stdout
}

fn station_in(output: Str) -> Text {
  if output == "{nothing}\n" { nothing } else { cells(output, "station")[0] }
}

fn takes(clerk: Str, options: Str = "") -> Text { station_in(shown(clerk, options)) }

// Runs a command that has to fail with those words, and change nothing.
fn expect_refused(command: Str, words: Str) {
  book = read_file("vote/holds.json")
  ran = run_command(command)
  expect ran.exit_code == 1 and ran.stdout == "" and ran.stderr.contains(words)
  expect read_file("vote/holds.json") == book
}

// Starts that many takes at once, and returns the clerk who was shown each station.
fn race(clerks: Int, meanwhile: fn()) -> Map<Text, Text> {
  running = List.filled_by(clerks, at => start_command("take vote --clerk clerk{at}"))
  meanwhile()
  var winners = Map<Text, Text>()
  for at, process in running {
    expect process.wait_for_exit(10m) == 0
    station = station_in(process.stdout())
    if station == nothing { continue }
    expect not winners.has(station)
    winners[station] = "clerk{at}"
  }

  winners
}

test "silent stations are listed, and nobody there is texted" {
  with_evening(_ => {
    expect calls("observer reason standing held_by tries note") == [
      "Ama|unanswered|accepted||0|",
      "Esi|unanswered|incomplete||0|",
      "Yaw|silent|silent||0|",
      "Fuseini|silent|silent||0|",
    ]
    expect Peers.recipients() == [ama, esi] and Peers.times.size == 2
  })
}

test "silent stations aren't listed until reports are due" {
  due_in: Duration? = each(none, 24h)
  with_evening(due_in, _ => { expect calls("observer") == ["Ama", "Esi"] })
}

test "each clerk gets a station of her own, whether or not the worker is running" {
  is_stopped = each(false, true)
  with_evening(worker => {
    if is_stopped { stop(worker) }
    expect shown("Efua") == yaw_for_efua
    expect others.map(clerk => takes(clerk)) == ["NR01", "GA02", "GA01", nothing]
    if is_stopped { _ = start_listing() }
    wait_for_list()
    expect calls("station held_by tries")
      == ["GA01|Akua|1", "GA02|Abena|1", "AS01|Efua|1", "NR01|Kojo|1"]
  })
}

test "a clerk keeps her station until it leaves the list" {
  with_evening(_ => {
    expect takes("Efua") == "AS01" and shown("efua", "--region Northern") == yaw_for_efua
    expect takes("Kojo", "--region accra") == "GA02"
    drop_text("yaw", yaw, "AS01 {posted}")
    wait_for_list()
    expect calls("observer") == ["Ama", "Esi", "Fuseini"] and takes("Efua") == "NR01"
  })
}

test "a mistyped region fails even while the clerk's own station is listed" {
  with_election(stations, observers, () => {
    write_file("vote/stations.csv", "station,region,registered\nAS01,Ashanti,600\n")
    write_file("vote/observers.csv", "phone,name,station\n0240000004,Yaw,AS01\n")
    write_file(
      "vote/calls.csv",
      "{calls_heading}\nAS01,Ashanti,Yaw,024 000 0004,silent,,,,silent,,0,\n",
    )
    expect shown("Efua") == yaw_for_efua
    expect_refused("take vote --clerk Efua --region Ashnti", "Ashnti")
  })
}

test "two clerks work through a list with every command, while the worker is stopped" {
  roster = "station,region,registered\nOT01,Ɔti,1200\nAS01,Ashanti,600\nGA01,Accra,900\n"
  people = """
    phone,name,station
    0240000001,Kofi,GA01
    0240000002,Ama,GA01
    0240000003,Esi,OT01
    0240000004,Yaw,AS01
    """
  rows: List<Text> = [
    "OT01,Ɔti,Esi,024 000 0003,unanswered,Still missing 2/2,{posted},,accepted",
    "AS01,Ashanti,Yaw,024 000 0004,silent,,,,silent",
    "GA01,Accra,Kofi,024 000 0001,conflict,,{posted},Ama: {swapped},disputed",
    "GA01,Accra,Ama,024 000 0002,conflict,,{swapped},Kofi: {posted},disputed",
  ]
  with_election(roster, people, () => {
    write_file("vote/calls.csv", "{calls_heading}\n" + rows.map(row => "{row},,0,\n").join(""))
    expect shown("Efua") == "{calls_heading}\n{rows[2]},Efua,1,\n{rows[3]},Efua,1,\n"
    expect_refused("exclude vote GA01 --clerk Kojo", "Efua")
    expect run_command(`release vote ga01 --clerk EFUA --note "both phones off"`)
      == CommandResult { stdout: "GA01 is released.\n" }
    expect_refused(`confirm vote AS01 "ADO 300 BOA 300 REJ 1 TOTAL 601" --clerk Kojo`, "600")
    expect run_command(`confirm vote as01 "total=600, rej=0; boa:300 ado 300." --clerk Kojo`)
      == CommandResult { stdout: "The ruling on AS01 is saved for the worker.\n" }
    expect shown("Kojo", "--region ɔti") == "{calls_heading}\n{rows[0]},Kojo,1,\n"
    expect shown("Efua") == "{nothing}\n"
  })
}

test "take says why it can't" {
  with_election(stations, observers, () => {
    expect_refused("take vote --clerk Efua", "no call list")
    _ = start_listing()
    wait_for_list()
    expect takes("Kojo") == "GA01"
    expect_refused("take vote --clerk {each("Efua", "Kojo")} --region Volta", "no region Volta")
    expect run_command("take vote --clerk Efua --hold 0s").exit_code == 2
    expect run_command(`take vote --clerk " "`).exit_code == 2

    write_file("vote/holds.json", "?")
    expect_refused("take vote --clerk Efua", "holds.json is damaged")
  })
}

test "the list that an earlier version left can be taken from" {
  with_election(stations, observers, () => {
    row = "GA02,Accra,Esi,024 000 0003,unanswered,The text was empty,,"
    write_file("vote/calls.csv", "{calls_heading.cut_text(",standing").0}\n{row}\n")
    expect shown("Efua") == "{calls_heading}\n{row},,Efua,1,\n"
  })
}

test "a station that's listed is handed out, even if the roster has just lost it" {
  with_evening(_ => {
    write_file("vote/stations.csv", stations.replace("AS01", "AS02"))
    write_file("vote/observers.csv", observers.replace("AS01", "AS02"))
    expect others.map(clerk => takes(clerk)) == ["NR01", "GA02", "AS01", "GA01"]
  })
}

test "a station that's released comes back after its rest, with the note" {
  with_evening(_ => {
    expect takes("Efua") == "AS01"
    expect run_command("{release_as01} --again-after 2s")
      == CommandResult { stdout: "AS01 is released.\n" }
    wait(3s)
    outputs = others.map(clerk => shown(clerk))
    expect outputs.map(output => station_in(output)) == ["NR01", "GA02", "GA01", "AS01"]
    expect cells(outputs[3], "held_by tries note") == ["Kwame|2|Efua: phone off"]
  })
}

test "a station stays listed while it rests, for 15 minutes" {
  with_evening(_ => {
    expect takes("Efua") == "AS01" and run_command(release_as01).exit_code == 0
    wait(3s)
    expect others.map(clerk => takes(clerk)) == ["NR01", "GA02", "GA01", nothing]
    wait_for_list()
    expect calls("observer held_by tries note")[2] == "Yaw||1|Efua: phone off"
    wait(14m + 49s)
    expect takes("Efua", "--region Ashanti") == nothing
    wait(2s)
    expect takes("Efua", "--region Ashanti") == "AS01"
  })
}

test "only its holder can release a station, and only for the 10 minutes that she holds it" {
  with_election(stations, observers, () => {
    expect_refused(release_as01, "AS01")
    worker = start_listing()
    wait_for_list()
    stop(worker)
    expect takes("Kojo") == "GA01" and takes("EFUA") == "AS01"
    expect_refused(release_as01.replace("Efua", "Kojo"), "AS01")
    expect_refused(release_as01.replace("as01", "xx01"), "XX01")
    expect run_command(release_as01.replace("phone off", " ")).exit_code == 2
    expect run_command("{release_as01} --again-after 0s").exit_code == 2

    wait(10m - 1s)
    expect run_command(release_as01).exit_code == 0
    expect_refused(release_as01, "AS01")
    wait(2s)
    expect_refused("release vote GA01 --clerk Kojo --note late", "GA01")
  })
}

test "a ruling clears a rest, the tries and the note, but a spell off the list doesn't" {
  ruling = each(confirm_as01, "exclude vote as01 --clerk Kojo")
  with_evening(_ => {
    expect takes("Efua") == "AS01" and run_command(release_as01).exit_code == 0
    drop_text("yaw", yaw, "AS01 {posted}")
    wait_for_list()
    expect not calls("station").has("AS01") and takes("Efua") == "NR01"
    drop_text("yaw", yaw, "AS01 {wrong_sum}")
    wait_for_list()
    expect_refused(confirm_as01.replace("221", "222"), "TOTAL is 222")
    expect calls("station tries note")[2] == "AS01|1|Efua: phone off"

    expect run_command(ruling).exit_code == 0
    wait_for_list()
    drop_text("yaw", yaw, "AS01 {wrong_sum}")
    wait_for_list()
    expect calls("station tries note")[2] == "AS01|0|"
      and takes("Kojo", "--region Ashanti") == "AS01"
  })
}

test "only its holder can rule on a station that's held" {
  ruling = each(confirm_as01, "exclude vote as01 --clerk Kojo")
  with_evening(_ => {
    expect takes("Efua") == "AS01"
    expect_refused(ruling, "Efua holds AS01")
    expect scenarios.count_writes_containing("Kojo") == 0
    expect run_command(ruling.replace("Kojo", "EFUA")).exit_code == 0
    expect_refused(release_as01, "AS01")
  })
}

test "a station passes from clerk to clerk, and comes back after a ruling only if it's listed" {
  with_evening(worker => {
    expect takes("Efua", "--hold 3s") == "AS01"
    expect_refused(confirm_as01, "Efua")
    expect scenarios.count_writes_containing("Kojo") == 0
    wait(4s)
    expect cells(shown("Kojo", in_ashanti), "station tries") == ["AS01|2"]
    expect_refused("exclude vote AS01 --clerk Efua", "Kojo")
    expect_refused(release_as01, "AS01")
    expect run_command(confirm_as01).exit_code == 0
    expect scenarios.consistently(7s, () => takes("Abena", in_ashanti) == nothing)

    drop_text("yaw", yaw, "AS01 {swapped}")
    wait_for_list()
    expect calls("observer reason standing tries held_by")[2] == "Yaw|conflict|accepted|0|"
    expect takes("Abena", in_ashanti) == "AS01"
    stop(worker)
    expect national(standings_and_votes) == "2|1|0|0|2|240|196|6|442"
  })
}

test "a ruling keeps its station back only while it waits, whatever the worker makes of it" {
  failing = Ruling {
    station: "as01",
    verdict: :confirm(wrong_sum),
    clerk: "Kojo",
    made: Moment.epoch(),
  }

  outdated = Ruling { ..failing, verdict: :exclude, made: Moment.epoch() - 1s }
  with_evening(first => {
    stop(first)
    for ruling in [failing, outdated] {
      write_file("vote/rulings/mended", "{json.encode(ruling)}\n?")
      wait(1h)
      expect takes("Efua", in_ashanti) == nothing
      worker = start_listing()
      wait(1s)
      expect cells(shown("Efua", in_ashanti), "station standing") == ["AS01|disputed"]
      stop(worker)
    }
  })
}

test "wherever the worker dies as it takes a ruling, its station isn't handed out again" {
  with_evening(worker => {
    stop(worker)
    expect run_command(confirm_as01).exit_code == 0
    simulate(only: [:crash, :power_loss], () => {
      shaken = start_listing()
      wait(2s)
      shaken.signal(:kill)
    })

    expect takes("Abena", in_ashanti) == nothing
  })
}

test "wherever a take is held up, it doesn't miss a ruling that the worker takes meanwhile" {
  operation = each(1..=80)
  with_evening(worker => {
    stop(worker)
    expect run_command(confirm_as01).exit_code == 0
    (taken, meanwhile) = sim.pause_at_file_operation(
      operation,
      1m,
      () => takes("Abena", in_ashanti),
      _ => {
        _ = start_listing()
        wait(2s)
      },
    )

    expect taken == nothing
    if operation == 80 { expect meanwhile is none }  // So no operation was left out.
  })
}

test "a clock that's set back neither ends a hold or a rest, nor stretches it by a day" {
  is_released = each(false, true)
  with_evening(worker => {
    stop(worker)
    expect takes("Efua", "--hold 15m") == "AS01"
    if is_released { expect run_command(release_as01).exit_code == 0 }
    scenarios.move_clock(-24h)
    expect takes("Kojo", in_ashanti) == nothing
    wait(15m - 1s)
    expect takes("Kojo", in_ashanti) == nothing
    wait(1s)
    expect takes("Kojo", in_ashanti) == "AS01"
  })
}

test "a hold can last an instant, or beyond the year 9999" {
  (length, next) = each(("1us", "AS01"), ("100000000h", nothing))
  with_evening(_ => {
    expect takes("Efua", "--hold {length}") == "AS01"
    wait(1h)
    expect takes("Kojo", in_ashanti) == next
  })
}

test "forty clerks take at once while the worker is killed and started again" {
  with_evening(first => {
    stop(first)
    before = national(standings_and_votes)
    second = start_listing()
    wait_for_list()
    var third = second
    winners = race(40, () => {
      kill(second)
      third = start_listing()
    })

    wait_for_list()
    expect winners.size == 4
    expect calls("station held_by tries")
      == ["GA01", "GA02", "AS01", "NR01"].map(code => "{code}|{winners[code]}|1")
    stop(third)
    expect national(standings_and_votes) == before
  })
}

test "however their steps interleave, clerks get different stations" {
  with_evening(worker => {
    stop(worker)
    winners = simulate(only: [], () => race(3, () => {}))
    expect winners.keys().sorted() == ["AS01", "GA02", "NR01"]
  })
}

test "a take and another clerk's ruling never both get the station" {
  with_evening(_ => {
    (taken, ruled) = simulate(
      only: [],
      () => tasks.all(() => takes("Efua", in_ashanti), () => run_command(confirm_as01)),
    )
    expect (taken, ruled.exit_code) is ("AS01", 1) | ("No station to call.", 0)
  })
}

test "whatever fails during a take, no station that a clerk was shown goes to another" {
  with_evening(worker => {
    stop(worker)
    expect takes("Kojo") == "AS01"
    shaken = simulate(except: [:clock_jump], () => run_command("take vote --clerk Efua --hold 24h"))
    scenarios.power_loss()
    next = takes("Abena", "--region Northern")
    if shaken.exit_code == 0 {
      expect station_in(shaken.stdout) == "NR01" and next == nothing
    }

    expect takes("Akua", in_ashanti) == nothing
  })
}

test "whatever fails during a ruling, its station's tries are cleared only if it's saved" {
  with_evening(worker => {
    stop(worker)
    expect takes("Kojo") == "AS01"
    shaken = simulate(() => run_command(confirm_as01))
    scenarios.power_loss()
    restarted = start_listing()
    wait_for_list()
    is_ruled = not calls("station").has("AS01")
    drop_text("yaw", yaw, "AS01 {wrong_sum}")
    wait_for_list()
    stop(restarted)
    is_cleared = calls("station tries").has("AS01|0")
    if is_cleared { expect is_ruled }
    if shaken.exit_code == 0 { expect is_cleared }
  })
}
