// Ghanaian phone numbers, which gateways and people spell in several ways.

// Always +233 and nine digits, so that two spellings of one number are equal.
pub type Phone { pub readonly number: Text }

pub fn Phone.read(spelling: Str) -> Phone? {
  compact = spelling.replace(" ", "").replace("-", "")
  for prefix in ["+233", "00233", "233", "0"] {
    digits = compact.strip_prefix(prefix) else continue
    if digits.size == 9 and digits.bytes.all(byte => byte.is_digit()) {
      return Phone { number: "+233{digits}" }
    }
  }

  none
}

// As it's written in Ghana, such as 024 123 4567.
pub fn Phone.for_dialing(self) -> Text { "0{@number[4..6]} {@number[6..9]} {@number[9..]}" }

test "every spelling of a number is the same phone" {
  spelling = each("+233241234567", "233241234567", "00233241234567", "024 123-4567")
  expect Phone.read(spelling)?.number == "+233241234567"
}

test "anything else is no phone" {
  expect Phone.read(each("", "MTN", "024123456", "02412345678", "+234241234567", "024123456O"))
    is none
}
