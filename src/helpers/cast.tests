// Seats the players that most scenes use, and has them answer questions.
import server/scenarios { wait }
import ./clients { catch_up, join, register, run_as_host, send }

table team_of(player: Str) -> Str {
  "Ann" or "Bo" => "Owls"
  "Cy"          => "Foxes"
  "Di"          => "Bats"
  else          => panic("there's no such player")
}

pub type Cast {
  pub readonly phones: List<Text>,
  pub readonly codes: Map<Text, Text>,  // by team, in the order that they were registered
}

// Registers these players' teams, and then connects a phone that's named after each player.
pub fn seat(players: [Text]) -> Cast {
  var codes = Map<Text, Text>()
  for team in players.map(player => team_of(player)) {
    if not codes.has(team) { codes[team] = register(team) }
  }

  for player in players { join(player, codes[team_of(player)]) }
  Cast { phones: players, codes }
}

pub fn Cast.everyone(self) -> List<Str> { ["host"] + @phones.map(phone => phone[..]) }

// The question is written as it is after ASK. The phones read it, so a test sees what comes next.
pub fn Cast.ask(self, question: Str) {
  run_as_host("ASK {question}")
  for phone in @phones { catch_up([phone]) }
}

// The answers are by team, and each is written by that team's first player.
fn Cast.ask_and_answer(self, number: Int, question: Str, answers: [Str]) {
  @ask(question)
  for index, answer in answers {
    team = @codes.keys()[index]
    writer = @phones.first_where(phone => team_of(phone) == team) else panic("it has a player")
    expect send(writer, "DRAFT {number} {answer}").has("OK")
  }
}

// The clock closes the question, which has to be of 30 seconds. Nobody has read its closing yet.
pub fn Cast.answer_until_deadline(self, number: Int, question: Str, answers: [Str]) {
  @ask_and_answer(number, question, answers)
  wait(30s)
}

// The host closes the question, and everyone reads what that sent them.
pub fn Cast.answer_and_close(self, number: Int, question: Str, answers: [Str]) {
  @ask_and_answer(number, question, answers)
  run_as_host("CLOSE {number}")
  catch_up(@everyone())
}
