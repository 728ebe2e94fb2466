// Answers that have no letter or digit. These run the server in scenes, as main.tests does.
import ./clients {
  carry_on, join, receive, register, run_as_host, send, starting_with, stop_server, with_server,
}
import server/scenarios

with scenarios

// Has a team give each answer, closes the question, and returns the host's groups.
fn groups_for(solution: Str, answers: [Str]) -> List<Text> {
  for team in 0..answers.size { join("player-{team}", register("Team {team}")) }
  run_as_host("ASK word 30 1 Which? | {solution}")
  for team, answer in answers { expect send("player-{team}", "DRAFT 1 {answer}").has("OK") }
  groups = starting_with("GROUP", send("host", "CLOSE 1"))
  for team in 0..answers.size { _ = receive("player-{team}") }
  groups
}

// The MARK lines that the teams have been sent since they last looked.
fn new_marks(team_count: Size) -> List<List<Text>> {
  List.filled_by(team_count, team => starting_with("MARK", receive("player-{team}")))
}

test "each Morse letter is a group of its own, and keeps its ruling through a restart" {
  with_server(() => {
    expect groups_for(".-", [".-", ". -", "\".-\"", "-.", "-", "..-"]) == [
      "GROUP 1 doubtful 1 -.",
      "GROUP 1 doubtful 1 -",
      "GROUP 1 doubtful 1 ..-",
      "GROUP 1 right 3 .-",
    ]
    expect starting_with("GROUP", send("host", "ACCEPT 1 -.")) == ["GROUP 1 accepted 1 -."]
    expect new_marks(6) == [[], [], [], ["MARK 1 accepted -."], [], []]

    before = send("laptop", "HOST {clients.host_token}")
    stop_server(:kill, ["host"])
    expect carry_on() == before
  })
}

test "three full stops are one answer, however they're typed" {
  with_server(() => {
    expect groups_for("...", ["...", ". . .", "…"]) == ["GROUP 1 right 3 ..."]
  })
}

const scotland = "\u{1f3f4}\u{e0067}\u{e0062}\u{e0073}\u{e0063}\u{e0074}\u{e007f}"
const england = "\u{1f3f4}\u{e0067}\u{e0062}\u{e0065}\u{e006e}\u{e0067}\u{e007f}"
const wales = "\u{1f3f4}\u{e0067}\u{e0062}\u{e0077}\u{e006c}\u{e0073}\u{e007f}"

test "each flag is a group of its own, and only Scotland's scores for Scotland's" {
  with_server(() => {
    expect groups_for(scotland, [scotland, england, wales, "\u{1f3f4}"]) == [
      "GROUP 1 doubtful 1 {england}",
      "GROUP 1 doubtful 1 {wales}",
      "GROUP 1 doubtful 1 \u{1f3f4}",
      "GROUP 1 right 1 {scotland}",
    ]
    expect send("host", "REJECT 1 {england}") == ["OK", "GROUP 1 rejected 1 {england}"]
    expect new_marks(4) == [[], ["MARK 1 rejected {england}"], [], []]
  })
}
