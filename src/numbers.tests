fn read_back(typed: Str) -> Text? { text(try read(typed)) }

test read_back {
  "1900"         => "1900"
  "+3.50"        => "3.5"
  "−40"          => "-40"
  "-1,234,567.5" => "-1234567.5"
  "3e8"          => "300000000"
  "3,5"          => none
  "0,125"        => none
  "1234,567"     => none
  "1.000,5"      => none
  "1,2e3"        => none
  "70e,001"      => none
  "70E,001"      => none
  "1,000e3"      => "1000000"
  "twelve"       => none
  "1e999"        => none
}

fn is_digits(text: Str) -> Bool { text.bytes.all(byte => byte.is_digit()) }

// Returns the sign, which is "-" or nothing, and the rest of the text.
fn split_sign(text: Str) -> (Str, Str) {
  if text.strip_prefix("+") is some(rest) { return ("", rest) }
  if (text.strip_prefix("-") else text.strip_prefix("−")) is some(rest) { return ("-", rest) }
  ("", text)
}

// A plain model of `read`, which moves the point in the text. It returns a number of millionths.
fn millionths(typed: Str) -> Int? {
  (mantissa, exponent) = typed.cut('e')
  (sign, unsigned) = split_sign(mantissa)
  (exponent_sign, power) = split_sign(exponent else "0")
  (grouped, fraction) = unsigned.cut('.')
  whole = grouped.replace(",", "")
  var digits = "{whole}{fraction else ""}"
  if digits.is_empty() or power.size > 3 or not is_digits("{digits}{power}") { return none }
  if grouped != whole and grouped != (try whole.to_int()).with_commas() { return none }

  shift = 6 + (try "{exponent_sign}{power}".to_int()) - (fraction else "").size
  digits.add("0".repeat(max(shift, 0)))
  kept = max(digits.size + min(shift, 0), 0)
  if digits[kept..].bytes.any(digit => digit != '0') { return none }
  "{sign}0{digits[..kept]}".to_int()
}

const pieces = ["0", "7", "001", "250", ",", ".", "-", "−", "+", "e"]

fn expect_read_as_by_model(start: Str, more_pieces: Int) {
  expect (start, read(start)?.units) == (start, millionths(start))
  if more_pieces > 0 {
    for piece in pieces { expect_read_as_by_model("{start}{piece}", more_pieces - 1) }
  }
}

test "every text of up to five pieces is read as a plain model reads it" {
  expect_read_as_by_model(each(pieces), more_pieces: 4)
}

test "a number is the same number however it's written" (drawn: Int, is_whole: Bool) {
  units = if is_whole { drawn % 9_000_000_000_000 * 1_000_000 } else { drawn }
  number = Number.units(units)
  (whole, fraction) = (i128(units).abs() / 1_000_000, i128(units).abs() % 1_000_000)
  places = Int(fraction).zero_pad(6)
  for sign in if units < 0 { ["-", "−"] } else { ["", "+"] } {
    for digits in ["{whole}", "00{whole}", Int(whole).with_commas()] {
      for ending in [places, "{places}000", "{places}e0"] {
        expect read("{sign}{digits}.{ending}") == number
      }

      expect read("{sign}{digits}e0") == read("{sign}{digits}")
      if fraction == 0 { expect read("{sign}{digits}") == number }
    }
  }

  // The solution that everyone is shown is one of those ways.
  expect read(text(number)) == number
}
