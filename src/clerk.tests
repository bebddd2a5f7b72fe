// The clerks' commands, run through the real main beside a worker.
import csv
import json
import sim
import tasks
import time
import server/scenarios {
  CommandResult, FakeResponse, HostProcess, PeerRequest, Peers, peer_address, read_file,
  run_command, start_command, wait, write_file,
}
import ./events { Ruling, Sms }
import ./main
import ./sample { ama, esi, kofi, yaw }

shared type FakeGateway { texted: List<Text> = [] }

FakeGateway is Peers {
  fn respond(edit self, request: PeerRequest) -> FakeResponse {
    @texted.push(request.text_at("to"))
    FakeResponse {}
  }
}

with scenarios, Peers = FakeGateway {}

const stations = """
  station,region,registered
  GA01,Accra,900
  GA02,Accra,400
  AS01,Ashanti,600
  NR01,Northern,600
  NR02,Northern,800
  """

const observers = """
  phone,name,station
  0240000002,Kofi,GA01
  0240000001,Ama,GA01
  0240000003,Esi,GA02
  0240000004,Yaw,AS01
  0240000005,Fuseini,NR01
  """

const posted = "ADO 120 BOA 98 REJ 3 TOTAL 221"
const swapped = "ADO 98 BOA 120 REJ 3 TOTAL 221"
const wrong_sum = "ADO 120 BOA 98 REJ 3 TOTAL 222"

const heading = "station,region,observer,phone,reason,problem,last_good_report,other_reports,standing,held_by,tries,note"
const nothing = "No station to call."

fn now() -> Moment { Moment.from_ms(scenarios.checkpoint().at) }

fn send(from: Str, text: Str) {
  write_file("vote/inbox/{from}", json.encode(Sms { from, sent: now(), text }))
}

fn with_roster(scene: fn()) {
  files: [(Str, [u8])] = [
    ("vote/candidates.csv", sample.candidates.bytes),
    ("vote/stations.csv", stations.bytes),
    ("vote/observers.csv", observers.bytes),
  ]
  settings: [Str] = ["SMS_URL={peer_address("sms")}", "SMS_TOKEN=secret"]
  scenarios.run(main.main, autostart: false, settings: settings, files: files, scene)
}

// Reports are due that long from now, if at all.
fn start_worker(due_in: Duration? = -1h) -> HostProcess {
  option = due_in.map(length => "--reports-due {time.format(now() + length)}") else ""
  start_command("run vote --escalate-after 1ms --text-gap 1ms {option}")
}

fn stop(worker: HostProcess) {
  worker.signal(:term)
  expect worker.wait_for_exit(1m) == 0
}

// Waits until the worker has taken what's waiting, and listed the calls again.
fn settle() { wait(7s) }

// Kofi's report counts, and Ama and Esi have been asked about theirs.
fn with_evening(due_in: Duration? = -1h, scene: fn(HostProcess)) {
  with_roster(() => {
    send(kofi, "GA01 {posted}")
    send(ama, "GA01 {wrong_sum}")
    send(esi, "GA02 {wrong_sum}")
    worker = start_worker(due_in)
    settle()
    scene(worker)
  })
}

// Each row of a CSV file, as its cells under those headings, with bars between them.
fn cells(file: Str, wanted: Str) -> List<Text> {
  rows = csv.rows(file, ',')
  columns = wanted.words().map(name => rows[0].find(name) else panic("no column {name}"))
  rows[1..].map(row => columns.map(at => row[at]).join("|"))
}

fn listed(wanted: Str) -> List<Text> {
  cells(read_file("vote/calls.csv") else panic("the worker has started"), wanted)
}

fn national() -> Text {
  totals = read_file("vote/totals.csv") else panic("the worker has started")
  cells(totals, "accepted incomplete disputed excluded silent ADO BOA rejected ballots").last()
    else ""
}

// Returns what `take` prints.
fn shown(clerk: Str, options: Str = "") -> Text {
  ran = run_command("take vote --clerk {clerk} {options}")
  expect ran.exit_code == 0 and ran.stderr == ""
  ran.stdout
}

fn station_in(output: Str) -> Text {
  if output == "{nothing}\n" { nothing } else { cells(output, "station")[0] }
}

fn takes(clerk: Str, options: Str = "") -> Text { station_in(shown(clerk, options)) }

// Runs a command that has to fail with those words, and change nothing.
fn expect_refused(command: Str, words: Str) {
  book = read_file("vote/holds.json")
  ran = run_command(command)
  expect ran.exit_code == 1 and ran.stdout == "" and ran.stderr.contains(words)
  expect read_file("vote/holds.json") == book
}

const others: List<Text> = ["Kojo", "Abena", "Akua", "Kwame"]
const yaw_for_efua = "{heading}\nAS01,Ashanti,Yaw,024 000 0004,silent,,,,silent,Efua,1,\n"

test "silent stations are listed, and nobody there is texted" {
  with_evening(_ => {
    expect listed("observer reason standing held_by tries note") == [
      "Ama|unanswered|accepted||0|",
      "Esi|unanswered|incomplete||0|",
      "Yaw|silent|silent||0|",
      "Fuseini|silent|silent||0|",
    ]
    expect Peers.texted == [ama, esi]
  })
}

test "silent stations aren't listed until reports are due" {
  due_in: Duration? = each(none, 24h)
  with_evening(due_in, _ => { expect listed("observer") == ["Ama", "Esi"] })
}

test "each clerk gets a station of her own, whether or not the worker is running" {
  is_stopped = each(false, true)
  with_evening(worker => {
    if is_stopped { stop(worker) }
    expect shown("Efua") == yaw_for_efua
    expect others.map(clerk => takes(clerk)) == ["NR01", "GA02", "GA01", nothing]
    if is_stopped { _ = start_worker() }
    settle()
    expect listed("station held_by tries")
      == ["GA01|Akua|1", "GA02|Abena|1", "AS01|Efua|1", "NR01|Kojo|1"]
  })
}

test "a clerk keeps her station until it leaves the list" {
  with_evening(_ => {
    expect takes("Efua") == "AS01" and shown("efua", "--region Northern") == yaw_for_efua
    expect takes("Kojo", "--region accra") == "GA02"
    send(yaw, "AS01 {posted}")
    settle()
    expect listed("observer") == ["Ama", "Esi", "Fuseini"] and takes("Efua") == "NR01"
  })
}

test "a mistyped region fails even while the clerk's own station is listed" {
  with_roster(() => {
    write_file("vote/stations.csv", "station,region,registered\nAS01,Ashanti,600\n")
    write_file("vote/observers.csv", "phone,name,station\n0240000004,Yaw,AS01\n")
    write_file("vote/calls.csv", "{heading}\nAS01,Ashanti,Yaw,024 000 0004,silent,,,,silent,,0,\n")
    expect shown("Efua") == yaw_for_efua
    expect_refused("take vote --clerk Efua --region Ashnti", "Ashnti")
  })
}

test "take says why it can't" {
  with_roster(() => {
    expect_refused("take vote --clerk Efua", "no call list")
    _ = start_worker()
    settle()
    expect takes("Kojo") == "GA01"
    expect_refused("take vote --clerk {each("Efua", "Kojo")} --region Volta", "no region Volta")
    expect run_command("take vote --clerk Efua --hold 0s").exit_code == 2
    expect run_command(`take vote --clerk " "`).exit_code == 2

    write_file("vote/holds.json", "?")
    expect_refused("take vote --clerk Efua", "holds.json is damaged")
  })
}

test "the list that an earlier version left can be taken from" {
  with_roster(() => {
    row = "GA02,Accra,Esi,024 000 0003,unanswered,The text was empty,,"
    write_file("vote/calls.csv", "{heading.cut_text(",standing").0}\n{row}\n")
    expect shown("Efua") == "{heading}\n{row},,Efua,1,\n"
  })
}

test "a station that's listed is handed out, even if the roster has just lost it" {
  with_evening(_ => {
    write_file("vote/stations.csv", stations.replace("AS01", "AS02"))
    write_file("vote/observers.csv", observers.replace("AS01", "AS02"))
    expect others.map(clerk => takes(clerk)) == ["NR01", "GA02", "AS01", "GA01"]
  })
}

const release_as01 = `release vote as01 --clerk Efua --note "phone off"`

test "a station that's released comes back after its rest, with the note" {
  with_evening(_ => {
    expect takes("Efua") == "AS01"
    expect run_command("{release_as01} --again-after 2s")
      == CommandResult { stdout: "AS01 is released.\n" }
    wait(3s)
    outputs = others.map(clerk => shown(clerk))
    expect outputs.map(output => station_in(output)) == ["NR01", "GA02", "GA01", "AS01"]
    expect cells(outputs[3], "held_by tries note") == ["Kwame|2|Efua: phone off"]
  })
}

test "a station stays listed while it rests, for 15 minutes" {
  with_evening(_ => {
    expect takes("Efua") == "AS01" and run_command(release_as01).exit_code == 0
    wait(3s)
    expect others.map(clerk => takes(clerk)) == ["NR01", "GA02", "GA01", nothing]
    settle()
    expect listed("observer held_by tries note")[2] == "Yaw||1|Efua: phone off"
    wait(14m + 49s)
    expect takes("Efua", "--region Ashanti") == nothing
    wait(2s)
    expect takes("Efua", "--region Ashanti") == "AS01"
  })
}

test "only its holder can release a station, and only for the 10 minutes that she holds it" {
  with_roster(() => {
    expect_refused(release_as01, "AS01")
    worker = start_worker()
    settle()
    stop(worker)
    expect takes("Kojo") == "GA01" and takes("EFUA") == "AS01"
    expect_refused(release_as01.replace("Efua", "Kojo"), "AS01")
    expect_refused(release_as01.replace("as01", "xx01"), "XX01")
    expect run_command(release_as01.replace("phone off", " ")).exit_code == 2
    expect run_command("{release_as01} --again-after 0s").exit_code == 2

    wait(10m - 1s)
    expect run_command(release_as01).exit_code == 0
    expect_refused(release_as01, "AS01")
    wait(2s)
    expect_refused("release vote GA01 --clerk Kojo --note late", "GA01")
  })
}

const confirm_as01 = "confirm vote AS01 \"{posted}\" --clerk Kojo"

test "a ruling clears a rest, the tries and the note, but a spell off the list doesn't" {
  ruling = each(confirm_as01, "exclude vote as01 --clerk Kojo")
  with_evening(_ => {
    expect takes("Efua") == "AS01" and run_command(release_as01).exit_code == 0
    send(yaw, "AS01 {posted}")
    settle()
    expect not listed("station").has("AS01") and takes("Efua") == "NR01"
    send(yaw, "AS01 {wrong_sum}")
    settle()
    expect_refused(confirm_as01.replace("221", "222"), "TOTAL is 222")
    expect listed("station tries note")[2] == "AS01|1|Efua: phone off"

    expect run_command(ruling).exit_code == 0
    settle()
    send(yaw, "AS01 {wrong_sum}")
    settle()
    expect listed("station tries note")[2] == "AS01|0|"
      and takes("Kojo", "--region Ashanti") == "AS01"
  })
}

test "only its holder can rule on a station that's held" {
  ruling = each(confirm_as01, "exclude vote as01 --clerk Kojo")
  with_evening(_ => {
    expect takes("Efua") == "AS01"
    expect_refused(ruling, "Efua holds AS01")
    expect scenarios.count_writes_containing("Kojo") == 0
    expect run_command(ruling.replace("Kojo", "EFUA")).exit_code == 0
    expect_refused(release_as01, "AS01")
  })
}

const in_ashanti = "--region Ashanti"

test "a station passes from clerk to clerk, and comes back after a ruling only if it's listed" {
  with_evening(worker => {
    expect takes("Efua", "--hold 3s") == "AS01"
    expect_refused(confirm_as01, "Efua")
    expect scenarios.count_writes_containing("Kojo") == 0
    wait(4s)
    expect cells(shown("Kojo", in_ashanti), "station tries") == ["AS01|2"]
    expect_refused("exclude vote AS01 --clerk Efua", "Kojo")
    expect_refused(release_as01, "AS01")
    expect run_command(confirm_as01).exit_code == 0
    expect scenarios.consistently(7s, () => takes("Abena", in_ashanti) == nothing)

    send(yaw, "AS01 {swapped}")
    settle()
    expect listed("observer reason standing tries held_by")[2] == "Yaw|conflict|accepted|0|"
    expect takes("Abena", in_ashanti) == "AS01"
    stop(worker)
    expect national() == "2|1|0|0|2|240|196|6|442"
  })
}

test "a ruling keeps its station back only while it waits, whatever the worker makes of it" {
  failing = Ruling {
    station: "as01",
    verdict: :confirm(wrong_sum),
    clerk: "Kojo",
    made: Moment.epoch(),
  }

  outdated = Ruling { ..failing, verdict: :exclude, made: Moment.epoch() - 1s }
  with_evening(first => {
    stop(first)
    for ruling in [failing, outdated] {
      write_file("vote/rulings/mended", "{json.encode(ruling)}\n?")
      wait(1h)
      expect takes("Efua", in_ashanti) == nothing
      worker = start_worker()
      wait(1s)
      expect cells(shown("Efua", in_ashanti), "station standing") == ["AS01|disputed"]
      stop(worker)
    }
  })
}

test "wherever the worker dies as it takes a ruling, its station isn't handed out again" {
  with_evening(worker => {
    stop(worker)
    expect run_command(confirm_as01).exit_code == 0
    simulate(only: [:crash, :power_loss], () => {
      shaken = start_worker()
      wait(2s)
      shaken.signal(:kill)
    })

    expect takes("Abena", in_ashanti) == nothing
  })
}

test "wherever a take is held up, it doesn't miss a ruling that the worker takes meanwhile" {
  operation = each(1..=80)
  with_evening(worker => {
    stop(worker)
    expect run_command(confirm_as01).exit_code == 0
    (taken, meanwhile) = sim.pause_at_file_operation(
      operation,
      1m,
      () => takes("Abena", in_ashanti),
      _ => {
        _ = start_worker()
        wait(2s)
      },
    )

    expect taken == nothing
    if operation == 80 { expect meanwhile is none }  // So no operation was left out.
  })
}

test "a clock that's set back neither ends a hold or a rest, nor stretches it by a day" {
  is_released = each(false, true)
  with_evening(worker => {
    stop(worker)
    expect takes("Efua", "--hold 15m") == "AS01"
    if is_released { expect run_command(release_as01).exit_code == 0 }
    scenarios.move_clock(-24h)
    expect takes("Kojo", in_ashanti) == nothing
    wait(15m - 1s)
    expect takes("Kojo", in_ashanti) == nothing
    wait(1s)
    expect takes("Kojo", in_ashanti) == "AS01"
  })
}

test "a hold can last an instant, or beyond the year 9999" {
  (length, next) = each(("1us", "AS01"), ("100000000h", nothing))
  with_evening(_ => {
    expect takes("Efua", "--hold {length}") == "AS01"
    wait(1h)
    expect takes("Kojo", in_ashanti) == next
  })
}

// Starts that many takes at once, and returns the clerk who was shown each station.
fn race(clerks: Int, meanwhile: fn()) -> Map<Text, Text> {
  running = List.filled_by(clerks, at => start_command("take vote --clerk clerk{at}"))
  meanwhile()
  var winners = Map<Text, Text>()
  for at, process in running {
    expect process.wait_for_exit(10m) == 0
    station = station_in(process.stdout())
    if station == nothing { continue }
    expect not winners.has(station)
    winners[station] = "clerk{at}"
  }

  winners
}

test "forty clerks take at once while the worker is killed and started again" {
  with_evening(first => {
    stop(first)
    before = national()
    second = start_worker()
    settle()
    var third = second
    winners = race(40, () => {
      second.signal(:kill)
      _ = second.wait_for_exit(1m)
      third = start_worker()
    })

    settle()
    expect winners.size == 4
    expect listed("station held_by tries")
      == ["GA01", "GA02", "AS01", "NR01"].map(code => "{code}|{winners[code]}|1")
    stop(third)
    expect national() == before
  })
}

test "however their steps interleave, clerks get different stations" {
  with_evening(worker => {
    stop(worker)
    winners = simulate(only: [], () => race(3, () => {}))
    expect winners.keys().sorted() == ["AS01", "GA02", "NR01"]
  })
}

test "a take and another clerk's ruling never both get the station" {
  with_evening(_ => {
    (taken, ruled) = simulate(
      only: [],
      () => tasks.all(() => takes("Efua", in_ashanti), () => run_command(confirm_as01)),
    )
    expect (taken, ruled.exit_code) is ("AS01", 1) | ("No station to call.", 0)
  })
}

test "whatever fails during a take, no station that a clerk was shown goes to another" {
  with_evening(worker => {
    stop(worker)
    expect takes("Kojo") == "AS01"
    shaken = simulate(except: [:clock_jump], () => run_command("take vote --clerk Efua --hold 24h"))
    scenarios.power_loss()
    next = takes("Abena", "--region Northern")
    if shaken.exit_code == 0 {
      expect station_in(shaken.stdout) == "NR01" and next == nothing
    }

    expect takes("Akua", in_ashanti) == nothing
  })
}

test "whatever fails during a ruling, its station's tries are cleared only if it's saved" {
  with_evening(worker => {
    stop(worker)
    expect takes("Kojo") == "AS01"
    shaken = simulate(() => run_command(confirm_as01))
    scenarios.power_loss()
    restarted = start_worker()
    settle()
    is_ruled = not listed("station").has("AS01")
    send(yaw, "AS01 {wrong_sum}")
    settle()
    stop(restarted)
    is_cleared = listed("station tries").has("AS01|0")
    if is_cleared { expect is_ruled }
    if shaken.exit_code == 0 { expect is_cleared }
  })
}
