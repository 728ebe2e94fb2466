// Reads numbers as people write them.

pub type Number = Decimal(6)

const ends_whole_part = ascii_set(".eE")

// A comma may only separate thousands. So "3,5" isn't read, which leaves it to the host.
pub fn read(text: Str) -> Number? {
  plain = text.replace("−", "-")
  whole_size = plain.find_in(ends_whole_part) else plain.size
  (whole, rest) = (plain[..whole_size], plain[whole_size..])
  if rest.has(',') or (whole.has(',') and not is_in_thousands(whole)) { return none }
  Number.read(plain.replace(",", ""))
}

fn is_in_thousands(whole: Str) -> Bool {
  groups = whole.trim_prefix("-").trim_prefix("+").split(',').list()
  1 <= groups[0].size <= 3
    and not groups[0].starts_with("0")
    and groups[1..].all(group => group.size == 3 and group.bytes.all(byte => byte.is_digit()))
}

pub fn is_within(guess: Number, value: Number, margin: Number) -> Bool {
  (i128(guess.units) - value.units).abs() <= margin.units
}

pub fn text(number: Number) -> Text { number.text().without_trailing_zeros() }
