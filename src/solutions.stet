// Reads a solution as the host writes it.
import unicode
import ./numbers
import ./ordering
import ./question { Kind, Solution, Spelling }

const max_spellings = 10

// Returns none unless the text suits that kind of question.
pub fn read(kind: Kind, text: Str) -> Solution? {
  match kind {
    :word => read_word(fields_of(text))
    :number => read_number(fields_of(text))
    :order(items) => :order(try ordering.read(unicode.trim(text), items.size))
  }
}

pub fn fields_of(text: Str) -> List<Str> {
  text.split('|').list().map(field => unicode.trim(field))
}

// The fields are the spellings that are right.
fn read_word(fields: [Str]) -> Solution? {
  spellings = fields.filter_map(field => Spelling.of(field))
  if spellings.size < fields.size or spellings.size > max_spellings { return none }
  :word(spellings)
}

// The fields are the value, and perhaps how far off an answer may be.
fn read_number(fields: [Str]) -> Solution? {
  margin = try numbers.read(fields.get(1) else "0")
  if margin < 0 or fields.size > 2 { return none }
  :number(try numbers.read(try fields.first()), margin)
}
