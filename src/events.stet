// All that can change the tally. Applying the same events again rebuilds it.
import json { Json }
import time

// A text as the gateway delivers it. `sent` is the network's timestamp.
pub data Sms { from: Text, sent: Moment, text: Text }

// An *attempt* is one request to the gateway to text a question. It's journaled as it begins, and
// again as it ends. Older journals have only the end.
pub data AttemptStart { to: Text }

// `refused` means that the gateway won't deliver to this phone. Any other failure may be put right.
pub type Delivery = failed | sent | refused

// An attempt is in doubt if the gateway may have got the question, but never replied. `pause` is
// the gateway's Retry-After. Older journals have no `text`.
pub data AttemptEnd {
  to: Text,
  question: Size,
  text: Text? = none,
  delivery: Delivery,
  is_in_doubt: Bool = false,
  pause: time.Seconds = 0s,
}

pub type Verdict = confirm(figures: Text) | exclude

// When a ruling was made, in terms that no clock can upset. precedence.stet explains it.
pub data Stamp { serial: Int, batches: Size }

// One that was written by hand, or by an earlier version, has no stamp.
pub data Ruling { station: Text, verdict: Verdict, clerk: Text, made: Moment, stamp: Stamp? = none }

pub type Event = text(Sms) | attempt_start(AttemptStart) | attempt_end(AttemptEnd) | ruling(Ruling)

pub data Batch { at: Moment, events: List<Event> }

pub Sms is Json
pub Ruling is Json
pub Batch is Json { is_saved = true }

// The journal keeps the names that these cases were first saved under.
pub Event is Json {
  tag = :member("type")
  attempt_start as "sending"
  attempt_end as "attempt"
}

pub Delivery is Json { failed as "waiting" }

// Reads a line of a file in rulings/.
pub fn read_ruling(line: Str) -> Event? { :ruling(try json.try_decode<Ruling>(line)) }
