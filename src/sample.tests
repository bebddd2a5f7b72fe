// The demo's small election, for tests to share.
import ./election { Election }
import ./events { Sms }
import ./query { Timing }
import ./tally { Tally }

const candidates_file: [u8] = embed "../demo/election/candidates.csv"
const stations_file: [u8] = embed "../demo/election/stations.csv"
const observers_file: [u8] = embed "../demo/election/observers.csv"
pub const candidates: Text = candidates_file.utf8_lossy()
pub const stations: Text = stations_file.utf8_lossy()
pub const observers: Text = observers_file.utf8_lossy()

pub const ama = "+233240000001"  // Ama and Kofi both observe GA01.
pub const kofi = "+233240000002"
pub const esi = "+233240000003"  // GA02
pub const yaw = "+233240000004"  // AS01

// The figures on a station's sheet, and two ways to get them wrong.
pub const posted = "ADO 120 BOA 98 REJ 3 TOTAL 221"
pub const swapped = "ADO 98 BOA 120 REJ 3 TOTAL 221"
pub const wrong_sum = "ADO 120 BOA 98 REJ 3 TOTAL 222"

pub fn small_election() -> Election {
  Election.read(candidates, stations, observers) catch _ { panic("the demo's roster is valid") }
}

pub fn empty_tally() -> Tally {
  Tally(small_election(), Timing { part_wait: 3m, escalate_after: 30m })
}

pub fn minute(number: Int) -> Moment { Moment.epoch() + 1m * number }

// Delivers a text as soon as it's sent.
pub fn deliver(edit count: Tally, at: Int, from: Str, text: Str) {
  _ = count.apply(:text(Sms { from, sent: minute(at), text }), minute(at))
}
