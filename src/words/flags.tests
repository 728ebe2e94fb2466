import ../helpers/marks { mark_for }
import ./normalizing { normalize }

fn as_tags(region: Str) -> Text {
  region.bytes.map(byte => "{Char.of(0xe_0000 + u32(byte)) else panic("it's a tag")}").join("")
}

// With no region, this is the plain black flag.
fn flag_of(region: Str) -> Text {
  if region.is_empty() { "🏴" } else { "🏴{as_tags(region)}\u{e007f}" }
}

test "no flag scores for another, however alike their tags are, and whatever is around them" {
  regions = ["", "gbsct", "gbeng", "gbwls", "ustx", "ustn", "usnt", "ust"]
  (before, after) = (each("", "Up ", "Glasgow", "Northumberland ", "🏴"), each("", "!", "forever"))
  for region in regions {
    for other in regions {
      found = mark_for("{before}{flag_of(other)}{after}", "{before}{flag_of(region)}{after}")
      expect (other, region, found)
        == (other, region, if other == region { :right } else { :doubtful })
    }
  }
}

test "a flag is one character, so its tags change nothing about the slips beside it" {
  flag = flag_of(each("", "gbsct"))
  expect mark_for("Scotlnd{flag}", "Scotland{flag}") == :typo
  expect mark_for("Scotland", "Scotland{flag}") == :typo
  expect mark_for("Scotland{flag}", "Scotland") == :typo
  expect mark_for("Air{flag}", "Ayr{flag}") == :doubtful
  expect mark_for("Lima{flag}", "Oslo{flag}") == :wrong
}

test "no invisible character makes a difference, unless it's one of a flag's tags" {
  scotland = flag_of("gbsct")
  for code in 0x80..0xe_1000 {
    char = Char.of(u32(code)) else continue
    if not unicode.is_default_ignorable(char) { continue }
    for text in ["Paris", "❤", "?", "🏴", scotland] {
      expect normalize("{char}{text}{char}") == normalize(text)
    }

    if not (0xe_0020 <= code <= 0xe_007f) {
      expect normalize(scotland.char_list().map(own => "{own}{char}").join(""))
        == normalize(scotland)
    }
  }

  tags = "{as_tags("gbsct")}\u{e007f}"
  for text in ["Paris", "❤", "🏴 ", scotland] {
    expect normalize("{text}{tags}") == normalize(text)
  }
}
