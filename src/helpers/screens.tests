// Plays a client, which shows the latest line that it was sent on each subject.

pub type Screen = Map<Text, Text>

// A line that the protocol doesn't have is a subject of its own, so it can't go unnoticed.
fn subject(line: Str) -> Text {
  match line.words().list() {
    [verb, number, ..] if verb is "QUESTION" | "TIME" | "DRAFT" | "ANSWERED" | "CLOSED" | "MARK" =>
      "{verb} {number}"
    ["PAUSED", number, _] => "TIME {number}"
    ["ITEM", number, letter, ..] => "ITEM {number} {letter}"
    ["GROUP", number, ..] => "GROUP {number} {line.words().list()[4..].join(" ")}"
    ["STANDING", _, _, _, _, team] => "STANDING {team}"
    else => line
  }
}

pub fn show(edit screen: Screen, lines: [Text]) {
  for line in lines {
    screen[subject(line)] = line
    if line.words().list() is ["CLOSED", number, ..] {
      for verb in ["TIME", "DRAFT", "ANSWERED"] { screen.swap_remove("{verb} {number}") }
    }
  }
}

pub fn shown_lines(screen: Screen) -> List<Text> { screen.values().sorted() }
