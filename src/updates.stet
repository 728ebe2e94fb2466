// Writes the lines that bring a client from one View to a later one. There's no queue of events, so
// a client that falls behind skips ahead, and one that reconnects starts from the empty View.
import ./quiz { View, Viewer }

pub fn between(before: View, after: View, viewer: Viewer) -> Text {
  var out = ""
  if viewer is :host { add_teams(edit out, before, after) }
  out
}

fn add_teams(edit out: Text, before: View, after: View) {
  for team in before.codes.size..after.codes.size {
    out.add("TEAM {after.codes[team]} {after.board.teams[team]}\n")
  }
}
