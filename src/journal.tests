import system { FakeDisk }
import ./events { AttemptEnd, Sms }
import ./sample { ama, minute }

with Fs, Disk, FileInfo, FileControl = FakeDisk.new()

fn batch(number: Int) -> Batch {
  sms = Sms { from: ama, sent: minute(number), text: "\"Ɛte sɛn?\"\n{number}" }
  Batch { at: minute(number), events: [:text(sms)] }
}

fn replayed() -> List<Batch> {
  var batches = List<Batch>()
  Journal.open("journal").replay(found => batches.push(found))
  batches
}

fn save_batches(count: Int) {
  expect replayed().is_empty()
  for number in 1..=count { Journal.open("journal").save(number, batch(number)) }
}

test "batches come back in order, exactly as they were saved" {
  save_batches(11)
  expect replayed() == List.filled_by(11, at => batch(at + 1))
}

test "an attempt that was saved before pauses were is still read" {
  save_batches(0)
  attempt = `{"type":"attempt","to":"+233240000001","question":1,"delivery":"sent"}`
  io.save("journal/000000001.json", `{"at":"1970-01-01T00:00:00Z","events":[` + attempt + "]\}")
  expect replayed()[0].events
    == [:attempt_end(AttemptEnd { to: ama, question: 1, delivery: :sent })]
}

test "a missing or damaged batch isn't skipped" {
  save_batches(3)
  io.save("journal/000000002.json", "\{")
  expect replayed() fails Damaged { file: "000000002.json", .. }
  io.remove("journal/000000002.json")
  expect replayed() fails Damaged { file: "000000002.json", .. }
}

// Otherwise a text that's delivered again after a crash wouldn't be known for a duplicate.
test "any batch comes back exactly" (saved: Batch) {
  save_batches(0)
  Journal.open("journal").save(1, saved)
  expect replayed() == [saved]
}

test "a batch is never saved over another" {
  save_batches(1)
  expect Journal.open("journal").save(1, batch(2)) fails io.Error { reason: :exists, .. }
  expect replayed() == [batch(1)]
}

test "the batches are counted, even before there's a journal" {
  expect count_batches("journal") == 0
  for number in 1..=20 {
    Journal.open("journal").save(number, batch(number))
    expect count_batches("journal") == number
  }
}
