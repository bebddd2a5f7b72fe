import file_details
import system { FakeDisk, FakeLog }
import ./events { Sms }
import ./sample { ama, minute }

with Fs, Disk, FileInfo, FileControl = FakeDisk.new(), Log = FakeLog.new()

data JournalIsFull {}

fn read_good(line: Str) -> Event? {
  if line.starts_with("good") { :text(Sms { from: ama, sent: minute(0), text: "" }) } else { none }
}

// Returns the size of each batch.
fn drained() -> List<Int> {
  var sizes = List<Int>()
  drain(
    io.Folder.open_to_edit("inbox"),
    :as_written,
    "rejected",
    500,
    read_good,
    found => sizes.push(found.size),
  )
  sizes
}

test "a flood is taken in batches, and unfinished files are left alone" {
  for number in 0..501 { Fs.files["inbox/{number}"] = "good\r\n\n".bytes }
  Fs.files["inbox/.unfinished"] = "go".bytes
  expect drained() == [500, 1] and io.list_names("inbox") == [".unfinished"]
}

test "a file with a bad line is kept, and its good lines still count" {
  Fs.files["inbox/a"] = "good\nbad\ngood".bytes
  expect drained() == [2] and drained() == []
  expect Fs.files.keys().any(name => name.starts_with("rejected/") and name.ends_with("/a"))
}

test "a file stays until its events are recorded" {
  Fs.files["inbox/a"] = "good".bytes
  expect drain(
    io.Folder.open_to_edit("inbox"),
    :as_written,
    "rejected",
    500,
    read_good,
    _ => fail JournalIsFull {},
  ) fails JournalIsFull {}
  expect drained() == [1]
}

// Each line is good or bad. The good ones are taken, and the file is kept only for a bad one.
test "it makes no difference how an editor saved a file" (lines: List<Bool>) {
  (mark, ending) = (each("", "\u{feff}"), each("\n", "\r\n"))
  text = lines.map(is_good => if is_good { "good" } else { "bad" }).join(ending)
  Fs.files["inbox/a"] = "{mark}{text}{each("", ending)}".bytes
  expect drained().sum() == lines.count(is_good => is_good)
  expect Fs.files.keys().any(name => name.starts_with("rejected/")) == lines.has(false)
}

type Tick = Int where 0 <= it <= 5

// Each file has a number for its name, and was last written that many microseconds into 1970.
test "files are read in the order that they were written, and then by name, in any batches" (
  files: Map<u8, Tick>,
) {
  var expected = List<(Int, Text)>(), order = List<Text>()
  io.make_folders("inbox")
  for number, tick in files {
    name = "{number}"
    Fs.files["inbox/{name}"] = name.bytes
    written = system.FileTime.from_nanos(1000 * tick)
    file_details.set_times("inbox/{name}", written, written)
    expected.push((tick, name))
  }

  drain(
    io.Folder.open_to_edit("inbox"),
    :as_written,
    "rejected",
    each(2, 500),
    line => :text(Sms { from: ama, sent: minute(0), text: line }),
    found => for event in found {
      if event is :text(sms) { order.push(sms.text) }
    },
  )
  expect order == expected.sorted().map(((_, name)) => name)
}
