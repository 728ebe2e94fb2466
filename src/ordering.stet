// The items of an ordering question are lettered from A, and an answer lists those letters.

pub const letters = "ABCDEFGHIJKLMNOPQRSTUVWXYZ"

const separators = ascii_set(" ,;.-<>")

// Reads "b, c, a" as "BCA". Returns none unless the text has each item's letter exactly once.
pub fn read(text: Str, item_count: Size) -> Text? {
  require item_count <= letters.size

  var order = ""
  for byte in text.upper_ascii().bytes {
    if separators.has(byte) { continue }
    if not letters.bytes[..item_count].has(byte) or order.bytes.has(byte) { return none }
    order.push_char(Char(byte))
  }

  if order.size == item_count { order } else { none }
}
