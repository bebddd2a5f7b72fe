// Remembers every text and ruling that has arrived, since any of them may be delivered again.
import ./events { Event, Ruling, Sms }
import ./phone { Phone }

pub type Arrivals {
  // Each text, with the spellings of its sender's number that it has come under.
  texts: Map<Identity, List<Text>> = Map(),
  rulings: Set<Ruling> = Set(),
  // The id of any question that the latest arrival raises. It counts every ruling and every
  // spelling of a text, even a stranger's, so that a corrected roster changes no id. Journals have
  // these ids in them, so what's counted can't change.
  pub readonly question_id: Size = 0,
}

// What a text and its duplicates have in common.
data Identity { sender: Sender, sent: Moment, words: Text }

type Sender = phone(Phone) | other(name: Text)

pub fn Arrivals.new() -> Arrivals { Arrivals {} }

// Returns false for a duplicate.
pub fn Arrivals.add_text(edit self, sms: Sms) -> Bool {
  sender = Phone.read(sms.from).map(number => Sender.phone(number)) else Sender.other(sms.from)
  edit spellings = @texts.get_or_insert(Identity { sender, sent: sms.sent, words: sms.text }, [])
  if spellings.has(sms.from) { return false }
  spellings.push(sms.from)
  @question_id += 1
  spellings.size == 1
}

// Returns false for a duplicate.
pub fn Arrivals.add_ruling(edit self, ruling: Ruling) -> Bool {
  if not @rulings.add(ruling) { return false }
  @question_id += 1
  true
}

pub spec fn Arrivals.is_empty(self) -> Bool { @texts.is_empty() and @rulings.is_empty() }

// Whether that text or ruling has already come, written in just that way.
pub spec fn Arrivals.has_exactly(self, event: Event) -> Bool {
  match event {
    :text(sms) => @spellings_of(sms).has(sms.from)
    :ruling(ruling) => @rulings.has(ruling)
    :attempt_start(_) | :attempt_end(_) => false
  }
}

// Whether that phone has already sent these words at this time, under any spelling of its number.
pub spec fn Arrivals.has_any_spelling(self, sms: Sms) -> Bool {
  Phone.read(sms.from) is not none and not @spellings_of(sms).is_empty()
}

spec fn Arrivals.spellings_of(self, sms: Sms) -> [Text] {
  identity = Identity { sender: sender_of(sms.from), sent: sms.sent, words: sms.text }
  found = @texts.get(identity) else return []
  found
}

spec fn sender_of(from: Str) -> Sender {
  number = Phone.read(from) else return :other(from)
  :phone(number)
}
