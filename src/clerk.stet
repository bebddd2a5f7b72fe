// Hands a clerk's ruling to the worker, which needn't be running at the time.
import codec
import io
import json
import ./events { Ruling, Verdict }
import ./folder { Folder }
import ./rulings { BadRuling }
import ./wording

pub fn submit(home: Folder, clerk: Str, station: Str, verdict: Verdict) {
  // Figures that fail would take the station out of the totals.
  claim before io.save(_, _) {
    last rulings.interpret returned found and found.1 is not :failing(_)
  }

  ruling = Ruling { station, verdict, clerk, made: Clock.now() }

  // The worker checks it too, but the clerk should hear of a slip while still on the phone.
  (_, decision) = rulings.interpret(ruling, home.read_election())
  if decision is :failing(mistake) { fail BadRuling { reason: wording.describe(mistake) } }

  // The worker takes files in the order of their names.
  name = "{ruling.made.micros()}-{codec.hex(Random.bytes(8))}.json"
  io.make_folders(home.rulings())
  io.save("{home.rulings()}/{name}", "{json.encode(ruling)}\n")
  Console.print("The ruling on {station.upper_ascii()} is saved for the worker.")
}
