// The items of an ordering question are lettered from A, and an answer lists those letters.

pub const letters = "ABCDEFGHIJKLMNOPQRSTUVWXYZ"

const separators = ascii_set(" ,;.-<>")

// What was typed, in capitals and without its separators.
pub spec fn typed_letters(text: [u8]) -> [u8] {
  text
    .map(byte => byte.upper_ascii())
    .filter(byte => byte is not ' ' | ',' | ';' | '.' | '-' | '<' | '>')
}

// It has a letter for each item, and none twice.
pub spec fn is_order(typed: [u8], item_count: Int) -> Bool {
  typed.size == item_count and every i, letter in typed {
    'A' <= letter < 'A' + item_count and not typed[..i].has(letter)
  }
}

// Reads "b, c, a" as "BCA". Returns none unless the text has each item's letter exactly once.
pub fn read(text: Str, item_count: Size) -> Text? {
  require item_count <= letters.size

  spec typed = typed_letters(text.bytes)
  claim (result is not none) == is_order(typed, item_count)
  claim if result is some(found) { found.bytes == typed }

  var order = ""
  for at, byte in text.upper_ascii().bytes {
    invariant order.bytes == typed_letters(text.bytes[..at])
    invariant every i, letter in order.bytes {
      'A' <= letter < 'A' + item_count and not order.bytes[..i].has(letter)
    }

    if separators.has(byte) { continue }
    if not letters.bytes[..item_count].has(byte) or order.bytes.has(byte) { return none }
    order.push_char(Char(byte))
  }

  if order.size == item_count { order } else { none }
}
