// Decides which of a station's rulings stands, and which texts it settles.
//
// The clock may be set back at any time, so `confirm` and `exclude` give each ruling a Stamp. That
// has the number of batches that the journal had, and a serial above those of all the rulings that
// were still waiting for the worker. A ruling that was written by hand, or by an earlier version,
// has only its date. As the worker takes each ruling:
// 1. A stamped one loses if a later stamped one has been taken, even if that's not in force.
// 2. Otherwise a stamped one replaces a stamped one, whatever their dates are.
// 3. If either has no stamp, the one in force stays only if its date is later, and has come. One
//    that's dated in the future would otherwise outrank every correction.
import ./events { Ruling, Stamp }
import ./standing { Decision }
import ./thread { Cutoff }

// What the rulings so far have come to, by station.
pub type Docket {
  pub readonly in_force: Map<Size, Ruled> = Map(),
  // The latest stamped ruling, which may have lost by its date or been replaced.
  latest_stamped: Map<Size, Taken> = Map(),
}

pub data Ruled { decision: Decision, made: Moment, is_stamped: Bool }

// A stamped ruling's serial, and the batch in which the worker took it.
data Taken { serial: Int, batch: Size }

// Stamps a new ruling. `last_serial` is kept in holds.json, which may have been removed, or not
// saved after the last ruling, so the `waiting` rulings count too. List those before counting the
// `batches`, so that one which the worker takes in between isn't missed by both.
pub fn next_stamp(edit last_serial: Int, waiting: [Ruling], batches: Size, now: Moment) -> Stamp {
  claim result.serial > old last_serial and last_serial == result.serial
  claim every ruling in waiting {
    if ruling.stamp is some(stamp) { result.serial > stamp.serial }
  }

  highest = waiting.filter_map(ruling => ruling.stamp?.serial).max() else last_serial

  // A ruling's file is named by its serial. The time keeps it in place among those named by date.
  last_serial = max(max(last_serial, highest) + 1, now.micros())
  Stamp { serial: last_serial, batches }
}

// A ruling settles only the texts that its clerk could have known about.
pub fn cutoff_of(ruling: Ruling) -> Cutoff {
  if ruling.stamp is some(stamp) { :batch(stamp.batches) } else { :time(ruling.made) }
}

pub fn Docket.new() -> Docket { Docket {} }

// Whether a ruling that's taken now would be the one in force.
pub fn Docket.would_stand(self, ruling: Ruling, station: Size, now: Moment) -> Bool {
  claim result == not @outranks(ruling, station, now)

  if ruling.stamp is some(stamp) and @has_later_stamp(station, stamp) { return false }
  current = @in_force.get(station) else return true
  if current.is_stamped and ruling.stamp is not none { return true }
  not (ruling.made < current.made <= now)
}

// Call this for each ruling that's taken, whether or not it stands.
pub fn Docket.note_stamp(edit self, ruling: Ruling, station: Size, batch: Size) {
  claim identical(@in_force, old @in_force)

  if ruling.stamp is some(stamp) and not @has_later_stamp(station, stamp) {
    @latest_stamped[station] = Taken { serial: stamp.serial, batch }
  }
}

pub fn Docket.put_in_force(edit self, ruling: Ruling, station: Size, decision: Decision) {
  @in_force[station] = Ruled { decision, made: ruling.made, is_stamped: ruling.stamp is not none }
}

// Serials can be compared only if both rulings waited together. So one that was made after the
// other had been taken is the later, whatever its serial is.
fn Docket.has_later_stamp(self, station: Size, stamp: Stamp) -> Bool {
  latest = @latest_stamped.get(station) else return false
  stamp.batches < latest.batch and stamp.serial < latest.serial
}

// Whether a later ruling stands. Between two stamped ones, that goes by their stamps alone.
// Otherwise it goes by the dates, unless that of the ruling in force is yet to come.
pub spec fn Docket.outranks(self, ruling: Ruling, station: Size, now: Moment) -> Bool {
  is_overtaken = ruling.stamp is some(stamp)
    and @latest_stamped.get(station) is some(last)
    and stamp.batches < last.batch
    and stamp.serial < last.serial
  is_overtaken
    or (@in_force.get(station) is some(current)
      and (ruling.stamp is none or not current.is_stamped)
      and ruling.made < current.made <= now)
}
