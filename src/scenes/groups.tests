// How the answers to a word question are grouped for the host, and what a ruling on a group covers.
import server/scenarios { wait }
import ../helpers/clients {
  carry_on, catch_up, join, receive, register, run_as_host, send, starting_with, stop_server,
  with_server,
}

with scenarios

// Seats that many teams, with a phone each, and asks them a question.
fn ask_teams(team_count: Size, solution: Str) {
  for team in 0..team_count { join("player-{team}", register("Team {team}")) }
  run_as_host("ASK word 30 2 Which? | {solution}")
}

// The GROUP lines that the host is sent for a command.
fn groups_after(command: Str) -> List<Text> { starting_with("GROUP", send("host", command)) }

// Has a team give each answer, closes the question, and returns the host's groups.
fn groups_for(solution: Str, answers: [Str]) -> List<Text> {
  ask_teams(answers.size, solution)
  for team, answer in answers { expect send("player-{team}", "DRAFT 1 {answer}").has("OK") }
  for team in 0..answers.size { catch_up(["player-{team}"]) }
  groups_after("CLOSE 1")
}

// The MARK lines that the teams have been sent since they last looked.
fn new_marks(team_count: Size) -> List<List<Text>> {
  List.filled_by(team_count, team => starting_with("MARK", receive("player-{team}")))
}

test "closing marks each team's last draft, and groups the answers for the host" {
  with_server(() => {
    answers = ["Sydney", "canberra!", "Canbera", "Kanbera", "KAN-BERA", ""]
    ask_teams(answers.size, "Canberra")
    for i, answer in answers { _ = send("player-{i}", "DRAFT 1 Perth\nDRAFT 1 {answer}") }

    wait(30s)
    expect starting_with("GROUP", receive("host")) == [
      "GROUP 1 doubtful 2 Kanbera",
      "GROUP 1 wrong 1 Sydney",
      "GROUP 1 right 1 canberra!",
      "GROUP 1 typo 1 Canbera",
    ]
    marks = new_marks(answers.size)
    for i, mark in ["wrong", "right", "typo", "doubtful", "doubtful"] {
      expect marks[i] == ["MARK 1 {mark} {answers[i]}"]
    }

    expect marks[5] == []
  })
}

test "a slip in a short word scores nothing until the host accepts it" {
  with_server(() => {
    expect groups_for("Vitamin C", ["Vitamin D", "Vitamn C"])
      == ["GROUP 1 doubtful 1 Vitamin D", "GROUP 1 typo 1 Vitamn C"]
    standings: List<Text> = ["STANDING 1 2 0 1 Team 1", "STANDING 2 0 0 0 Team 0"]
    expect receive("player-0") == ["CLOSED 1 Vitamin C", "MARK 1 doubtful Vitamin D"] + standings

    run_as_host("ACCEPT 1 Vitamin D")
    expect receive("player-0") == ["MARK 1 accepted Vitamin D", "STANDING 1 2 0 1 Team 0"]
  })
}

test "a typo is the same typo however a team spaces it" {
  with_server(() => {
    expect groups_for("Arnold Schwarzenegger", ["Arnold Shwarzeneger", "arnoldshwarzeneger"])
      == ["GROUP 1 typo 2 Arnold Shwarzeneger"]
  })
}

test "accepting a spelling doesn't forgive typos of it, but making it a solution does" {
  with_server(() => {
    expect groups_for("Mumbai", ["Bombay", "bombay!", "Bomby"])
      == ["GROUP 1 doubtful 2 Bombay", "GROUP 1 wrong 1 Bomby"]
    expect groups_after("ACCEPT 1 Bombay") == ["GROUP 1 accepted 2 Bombay"]
    expect groups_after("CORRECT 1 Mumbai | Bombay") == ["GROUP 1 typo 1 Bomby"]
  })
}

test "answers that differ in a hyphen or a space are one group, and one ruling covers them" {
  with_server(() => {
    answers = ["R2-D2", "R2D2", "r2 d2"]
    expect groups_for("Artoo", answers) == ["GROUP 1 wrong 3 R2-D2"]

    run_as_host("ACCEPT 1 R2-D2")
    for i, answer in answers {
      lines = receive("player-{i}")
      expect starting_with("MARK", lines) == ["MARK 1 wrong {answer}", "MARK 1 accepted {answer}"]
      expect lines.has("STANDING 1 2 0 1 Team {i}")
    }
  })
}

test "spaces around a slash or a hyphen don't part a group" {
  with_server(() => {
    answers = ["AC / DC", "AC/ DC", "AC - DC", "ACDC"]
    expect groups_for("AC/DC", answers) == ["GROUP 1 right 4 AC / DC"]
    expect groups_after("REJECT 1 AC /DC") == ["GROUP 1 rejected 4 AC / DC"]
  })
}

test "a minus before a full stop still parts two answers" {
  with_server(() => {
    expect groups_for("O-", ["O-.", "O"]) == ["GROUP 1 doubtful 1 O", "GROUP 1 right 1 O-."]
  })
}

test "each Morse letter is a group of its own, and keeps its ruling through a restart" {
  with_server(() => {
    expect groups_for(".-", [".-", ". -", "\".-\"", "-.", "-", "..-"]) == [
      "GROUP 1 doubtful 1 -.",
      "GROUP 1 doubtful 1 -",
      "GROUP 1 doubtful 1 ..-",
      "GROUP 1 right 3 .-",
    ]
    _ = new_marks(6)
    expect groups_after("ACCEPT 1 -.") == ["GROUP 1 accepted 1 -."]
    expect new_marks(6) == [[], [], [], ["MARK 1 accepted -."], [], []]

    before = send("laptop", "HOST {clients.host_token}")
    stop_server(:kill, ["host"])
    expect carry_on() == before
  })
}

test "three full stops are one answer, however they're typed" {
  with_server(() => {
    expect groups_for("...", ["...", ". . .", "…"]) == ["GROUP 1 right 3 ..."]
  })
}

const scotland = "\u{1f3f4}\u{e0067}\u{e0062}\u{e0073}\u{e0063}\u{e0074}\u{e007f}"
const england = "\u{1f3f4}\u{e0067}\u{e0062}\u{e0065}\u{e006e}\u{e0067}\u{e007f}"
const wales = "\u{1f3f4}\u{e0067}\u{e0062}\u{e0077}\u{e006c}\u{e0073}\u{e007f}"

test "each flag is a group of its own, and only Scotland's scores for Scotland's" {
  with_server(() => {
    expect groups_for(scotland, [scotland, england, wales, "\u{1f3f4}"]) == [
      "GROUP 1 doubtful 1 {england}",
      "GROUP 1 doubtful 1 {wales}",
      "GROUP 1 doubtful 1 \u{1f3f4}",
      "GROUP 1 right 1 {scotland}",
    ]
    _ = new_marks(4)
    expect send("host", "REJECT 1 {england}") == ["OK", "GROUP 1 rejected 1 {england}"]
    expect new_marks(4) == [[], ["MARK 1 rejected {england}"], [], []]
  })
}
