// The audit trail, from which a restart rebuilds the tally. Each batch of events is a numbered file
// that's saved whole, so a crash can't leave half of one.
import io
import json
import ./events { Batch }

pub data Damaged { file: Text, reason: Text }

fn name_of(number: Int) -> Text { "{number.zero_pad(9)}.json" }

// Batches are numbered from 1.
pub fn save(folder: Path, number: Int, batch: Batch) {
  claim if succeeds { io.save returned _ }

  io.save("{folder}/{name_of(number)}", "{json.encode(batch)}\n")
}

pub fn replay(folder: Path, apply: fn(Batch)) {
  claim if succeeds { io.sync(folder) returned _ }

  io.make_folders(folder)

  // A run that was killed may have saved a batch whose name wouldn't yet survive a power cut.
  io.sync(folder)

  for at, name in io.list_names(folder).filter(name => not name.starts_with(".")) {
    file = name_of(at + 1)
    if name != file { fail Damaged { file, reason: "found {name} in its place" } }
    contents = io.read("{folder}/{file}")
    batch = json.decode_saved<Batch>(contents) catch e { fail Damaged { file, reason: "{e}" } }
    apply(batch)
  }
}
