// The audit trail, from which a restart rebuilds the tally. Each batch of events is a numbered file
// that's saved whole, so a crash can't leave half of one.
import io
import json
import ./events { Batch }

pub data Damaged { file: Text, reason: Text }

pub data Replaced {}

// Only one of these can be open on a folder. It goes on writing to that folder even if a copy takes
// its name, so it can't disturb a worker that has the copy.
pub type Journal { path: Path, folder: io.Folder, _lock: io.Lock }

fn name_of(number: Int) -> Text { "{number.zero_pad(9)}.json" }

// Returns how many batches have been saved. A worker may be adding more meanwhile.
pub fn count_batches(path: Path) -> Size {
  claim if succeeds { io.sync(path) returned _ }

  // There are no gaps, so a binary search covers all nine digits, and is quicker than a listing.
  var count: Size = 0
  for bit in reverse 0..30 {
    if io.exists("{path}/{name_of(count + (1 << bit))}") { count += 1 << bit }
  }

  // If a power cut took back the last one, later texts would be saved under its number.
  io.sync(path)
  count
}

// Fails with `busy` if it's already open.
pub fn Journal.open(path: Path) -> Journal {
  folder = io.Folder.open_or_create(path)
  lock = folder.lock(0s)
  Journal { path, folder, _lock: lock }
}

// Fails unless this is still the journal that a restart would read.
pub fn Journal.check_in_place(self) {
  if @folder.stat() is some(held) and io.stat(@path) is some(named) and held.is_same_file(named) {
    return
  }

  fail Replaced {}
}

// Batches are numbered from 1, and none is ever replaced.
pub fn Journal.save(self, number: Int, batch: Batch) {
  claim if succeeds { io.Folder.save_new returned _ }

  @folder.save_new(name_of(number), "{json.encode(batch)}\n")
  @check_in_place()
}

pub fn Journal.replay(self, apply: fn(Batch)) {
  claim if succeeds { io.Folder.sync returned _ }

  // A run that was killed may have saved a batch whose name wouldn't yet survive a power cut.
  @folder.sync()

  for at, name in @folder.list_names().filter(name => not name.starts_with(".")) {
    file = name_of(at + 1)
    if name != file { fail Damaged { file, reason: "found {name} in its place" } }
    contents = @folder.read(file)
    batch = json.decode_saved<Batch>(contents) catch e { fail Damaged { file, reason: "{e}" } }
    apply(batch)
  }
}
