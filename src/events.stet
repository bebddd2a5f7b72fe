// All that can change the tally. Applying the same events again rebuilds it.
import json { Json }
import time
import ./phone { Phone }
import ./query { Delivery }

// A text as the gateway delivers it. `sent` is the network's timestamp.
pub data Sms { from: Text, sent: Moment, text: Text }

// A question is about to be sent. Older journals don't have these.
pub data Sending { to: Text }

// How an attempt to send a question ended. It's in doubt if the gateway may have got the question,
// but never replied. `pause` is the gateway's Retry-After. Older journals have no `text`.
pub data Attempt {
  to: Text,
  question: Size,
  text: Text? = none,
  delivery: Delivery,
  is_in_doubt: Bool = false,
  pause: time.Seconds = 0s,
}

pub type Verdict = confirm(figures: Text) | exclude

// When a clerk's command ran, in terms that no clock can upset. Its `serial` is above that of every
// ruling that was still waiting, and the journal had `batches` batches.
pub data Stamp { serial: Int, batches: Size }

// One that was written by hand, or by an earlier version, has no stamp.
pub data Ruling { station: Text, verdict: Verdict, clerk: Text, made: Moment, stamp: Stamp? = none }

pub type Event = text(Sms) | sending(Sending) | attempt(Attempt) | ruling(Ruling)

pub data Batch { at: Moment, events: List<Event> }

pub Sms is Json
pub Ruling is Json
pub Event is Json { tag = :member("type") }
pub Batch is Json { is_saved = true }

// What a text and its duplicates have in common. Gateways spell a number in several ways.
pub fn Sms.identity(self) -> (Phone, Moment, Text)? { (try Phone.read(@from), @sent, @text) }

// Reads a line of a file in rulings/.
pub fn read_ruling(line: Str) -> Event? { :ruling(try json.try_decode<Ruling>(line)) }
