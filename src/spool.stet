// Takes events from a folder that other programs drop files into, with one JSON object on each
// line.
import io
import ./events { Event }

// An editor may begin a file with this.
const byte_order_mark = "\u{feff}"

// Files that were last written at the same time go by name too.
pub type Order = by_name | as_written

// Passes on the events of every file that's waiting. A crash may make it pass some on again.
pub fn drain<E>(
  folder: io.Folder,
  order: Order,
  rejected: Path,
  files_per_batch: Int,
  read_line: fn(Str) -> Event?,
  record: fn(List<Event>) fails E,
) {
  var waiting = waiting_files(folder)
  if order is :as_written { waiting.sort_by(entry => entry.stat.modified) }
  for group in waiting.chunks(files_per_batch) {
    var found = List<Event>(), is_clean = List<Bool>()
    for entry in group {
      is_clean.push(read_file(folder, entry.name, read_line, edit found))
    }

    if not found.is_empty() { record(found) }

    for at, entry in group {
      if is_clean[at] {
        folder.remove(entry.name, durable: false)
      } else {
        move_to_rejected(folder, entry.name, rejected)
      }
    }
  }
}

// Returns the events that are waiting, and leaves them there.
pub fn peek(path: Path, read_line: fn(Str) -> Event?) -> List<Event> {
  folder = io.Folder.open_to_read(path)
  var found = List<Event>()
  for entry in waiting_files(folder) { _ = read_file(folder, entry.name, read_line, edit found) }

  found
}

// A name with a leading dot is a file that's still being written.
fn waiting_files(folder: io.Folder) -> List<io.Entry> {
  folder.list().filter(entry => entry.stat.kind is :file and not entry.name.starts_with("."))
}

// Adds the file's good lines to `found`, and returns whether those were all of them.
fn read_file(
  folder: io.Folder,
  name: Str,
  read_line: fn(Str) -> Event?,
  edit found: List<Event>,
) -> Bool {
  contents = folder.read(name) catch io.Error { reason: :denied | :missing, .. } { return false }
  unmarked = contents.strip_prefix(byte_order_mark) else contents
  var is_clean = true
  for line in unmarked.split('\n') {
    if line.trim().is_empty() { continue }
    if line.utf8() is some(text) and read_line(text) is some(event) {
      found.push(event)
    } else {
      is_clean = false
    }
  }

  is_clean
}

fn move_to_rejected(folder: io.Folder, name: Str, rejected: Path) {
  // The time keeps it apart from any earlier file of the same name.
  path: Path = "{rejected}/{Clock.now().ms()}"
  target = io.Folder.open_or_create(path)
  folder.rename(name, name, into: target) catch io.Error { reason: :missing, .. } { return }
  Log.line("couldn't read all of {name}, so it's now in {path.display()}")
}
