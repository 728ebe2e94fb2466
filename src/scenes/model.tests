// Plays generated quiz nights on the server and on a plain model, and compares every screen.
import server/scenarios { close, start, wait }
import ../helpers/clients { Stop, exchange, host_token, stop_server, with_server }
import ../helpers/screens { Screen, show, shown_lines }

with scenarios

// The points are few, so that a bonus can make or break a tie. A question is asked with its first
// solution, and may be corrected to either.
table Topic | points: Int | text: Str               | solutions: [Str; 2] {
  word      | 3           | "Capital of Australia?" | ["Canberra", "Sydney | Kanbera"]
  number    | 2           | "Height of Everest?"    | ["8849 | 10", "8859.5 | 10.5"]
  order     | 1           | "Nearest the sun first" | ["BCA", "ACB"]
}

type Version = Size where it < 2

const items = [("A", "Mars"), ("B", "Venus"), ("C", "Earth")]

// Guesses in one group are identical. Each has a mark against each of its topic's solutions.
table Guess | topic: Topic | text: Str     | group: Int | marks: [Str; 2] {
  exact     | :word        | "Canberra"    | 0          | ["right", "doubtful"]
  shouted   | :word        | "CANBERRA!"   | 0          | ["right", "doubtful"]
  slashed   | :word        | "Can/berra"   | 0          | ["right", "doubtful"]
  slipped   | :word        | "Canbera"     | 1          | ["typo", "typo"]
  garbled   | :word        | "Kanbera"     | 2          | ["doubtful", "right"]
  spaced    | :word        | "kan bera"    | 2          | ["doubtful", "right"]
  elsewhere | :word        | "Sydney"      | 3          | ["wrong", "right"]
  plain     | :number      | "8849"        | 4          | ["right", "right"]
  grouped   | :number      | "8,849.0"     | 4          | ["right", "right"]
  just_in   | :number      | "8839"        | 5          | ["right", "wrong"]
  just_out  | :number      | "8859.5"      | 6          | ["wrong", "right"]
  padded    | :number      | "+8859.50"    | 6          | ["wrong", "right"]
  with_unit | :number      | "8849 m"      | 7          | ["doubtful", "doubtful"]
  unspaced  | :number      | "8849M"       | 7          | ["doubtful", "doubtful"]
  in_order  | :order       | "BCA"         | 8          | ["right", "wrong"]
  listed    | :order       | "b, c, a"     | 8          | ["right", "wrong"]
  reversed  | :order       | "ACB"         | 9          | ["wrong", "right"]
  arrowed   | :order       | "a -> c -> b" | 9          | ["wrong", "right"]
  partial   | :order       | "BC"          | 10         | ["doubtful", "doubtful"]
}

// A step doesn't know what will be asked, so it picks a guess by a number.
fn Topic.guess(self, pick: u8) -> Guess {
  guesses = Guess.all.filter(guess => guess.topic == self)
  guesses[pick % guesses.size]
}

// The first two are registered before the night begins.
const team_names = ["Owls", "Foxes", "Bats", "Moles"]

table Player | label: Str | team: Size {
  ann        | "Ann"      | 0
  bo         | "Bo"       | 0
  cy         | "Cy"       | 1
  di         | "Di"       | 2
  ed         | "Ed"       | 3
}

type Step =
  | draft(Player, pick: u8?)
  | all_answer_and_move_on(picks: [u8; 4], next: Topic)
  | let_time_run_out(next: Topic)
  | rule(question: u8, pick: u8, is_accepted: Bool)
  | correct(question: u8, Version)
  | add_team
  | reconnect(Player)
  | reconnect_host
  | pause
  | resume
  | restart(Stop)

type Steps = List<Step> where it.size <= 20

data Sheet { author: Player, guess: Guess? }

// The sheets are by team, in the order that they were first written on.
data Asked { topic: Topic, version: Version = 0, sheets: Map<Int, Sheet> = Map() }

fn Asked.guesses(self) -> List<Guess> { @sheets.values().filter_map(sheet => sheet.guess) }

type Model {
  codes: List<Text> = [],
  questions: List<Asked> = [],             // The last is open.
  rulings: Map<(Int, Int), Text> = Map(),  // by question and group
  is_paused: Bool = false,
}

fn Model.mark(self, question: Size, guess: Guess) -> Text {
  @rulings.get((question, guess.group)) else guess.marks[@questions[question].version]
}

// Returns the total, the bonus and the streak.
fn Model.score(self, team: Size) -> (Int, Int, Int) {
  var points = 0, bonus = 0, streak = 0
  for question, asked in @questions[..@questions.size - 1] {
    mark = asked.sheets.get(team)?.guess.map(guess => @mark(question, guess)) else "blank"
    streak = if mark is "right" | "typo" | "accepted" { streak + 1 } else { 0 }
    if streak > 0 { points += asked.topic.points }
    bonus += [2, 3, 4].count(length => streak >= length)
  }

  (points + bonus, bonus, streak)
}

// The lines that everyone shows.
fn Model.public_lines(self) -> List<Text> {
  var lines = List<Text>()
  scores = List.filled_by(@codes.size, team => @score(team))
  for team, (total, bonus, streak) in scores {
    rank = 1 + scores.count(other => other.0 > total)
    lines.push("STANDING {rank} {total} {bonus} {streak} {team_names[team]}")
  }

  for question, asked in @questions {
    (number, topic) = (question + 1, asked.topic)
    lines.push("QUESTION {number} {topic.name} {topic.points} {topic.text}")
    if topic is :order {
      for (letter, item) in items { lines.push("ITEM {number} {letter} {item}") }
    }

    if number < @questions.size {
      lines.push("CLOSED {number} {topic.solutions[asked.version]}")
    }
  }

  if @is_paused { lines.push("PAUSED {@questions.size}") }
  lines
}

fn Model.team_lines(self, team: Size) -> List<Text> {
  var lines = @public_lines()
  for question, asked in @questions {
    sheet = asked.sheets.get(team) else continue
    number = question + 1
    if number == @questions.size {
      lines.push("DRAFT {number} {sheet.author.label} | {sheet.guess?.text else ""}")
    } else if sheet.guess is some(guess) {
      lines.push("MARK {number} {@mark(question, guess)} {guess.text}")
    }
  }

  lines.sorted()
}

fn Model.host_lines(self) -> List<Text> {
  var lines = @public_lines()
  for team, code in @codes { lines.push("TEAM {code} {team_names[team]}") }
  for question, asked in @questions {
    number = question + 1
    if number == @questions.size {
      lines.push("ANSWERED {number} {asked.guesses().size}")
      continue
    }

    for _, group in asked.guesses().group_by(guess => guess.group) {
      lines.push("GROUP {number} {@mark(question, group[0])} {group.size} {group[0].text}")
    }
  }

  lines.sorted()
}

// Takes each step on both the server and the model.
type Night { model: Model = Model {}, screens: Map<Text, Screen> = Map() }

// Sends a command, shows the updates that come with its reply, and returns the reply.
fn Night.send(edit self, connection: Str, command: Str) -> Text {
  lines = exchange(connection, "{command}\n")
  at = lines.find_where(line => line.starts_with("OK") or line.starts_with("ERR "))
    else panic("there's no reply")
  show(edit @screens.get_or_insert(connection, Screen()), lines[..at] + lines[at + 1..])
  lines[at]
}

fn Night.players(self) -> List<Player> {
  Player.all.filter(player => player.team < @model.codes.size)
}

fn Night.add_team(edit self) {
  team = @model.codes.size
  name = team_names.get(team) else return
  expect @send("host", "TEAM {name}") == "OK"
  line = @screens["host"].values()
      .first_where(line => line.starts_with("TEAM ") and line.ends_with(name))
    else panic("the team has no code")
  @model.codes.push(line.words().list()[1])
  for player in Player.all.filter(player => player.team == team) { @join(player) }
}

fn Night.join(edit self, player: Player) {
  reply = @send(player.label, "JOIN {@model.codes[player.team]} {player.label}")
  expect reply == "OK {team_names[player.team]}"
}

fn Night.disconnect(edit self, connection: Str) {
  close(connection)
  @screens.swap_remove(connection)
}

fn Night.ask(edit self, topic: Topic) {
  listed = if topic is :order { items.map(((_, item)) => "{item} | ").join("") } else { "" }
  command = "ASK {topic.name} 60 {topic.points} {topic.text} | {listed}{topic.solutions[0]}"
  expect @send("host", command) == "OK"
  @model.questions.push(Asked { topic })
  @model.is_paused = false
}

fn Night.set_paused(edit self, is_paused: Bool) {
  verb = if is_paused { "PAUSE" } else { "RESUME" }
  expect @send("host", "{verb} {@model.questions.size}") == "OK"
  @model.is_paused = is_paused
}

fn Night.restart(edit self, how: Stop) {
  stop_server(how, [])
  for connection in @screens.keys() { @disconnect(connection) }
  start([])
  expect @send("host", "HOST {host_token}") == "OK"
  for player in @players() { @join(player) }
  @model.is_paused = true
}

fn Night.draft(edit self, player: Player, pick: u8?) {
  number = @model.questions.size
  guess = pick.map(picked => @model.questions[number - 1].topic.guess(picked))
  reply = @send(player.label, "DRAFT {number} {guess?.text else ""}")
  if @model.is_paused {
    expect reply == "ERR paused"
  } else {
    expect reply == "OK"
    @model.questions[number - 1].sheets[player.team] = Sheet { author: player, guess }
  }
}

fn Night.rule(edit self, question: Size, pick: u8, is_accepted: Bool) {
  asked = @model.questions[question]
  guess = asked.topic.guess(pick)
  reply =
    @send("host", "{if is_accepted { "ACCEPT" } else { "REJECT" }} {question + 1} {guess.text}")
  if question == @model.questions.size - 1 {
    expect reply == "ERR still_open"
  } else if asked.guesses().any(given => given.group == guess.group) {
    expect reply == "OK"
    @model.rulings[(question, guess.group)] = if is_accepted { "accepted" } else { "rejected" }
  } else {
    expect reply == "ERR no_such_answer"
  }
}

fn Night.correct(edit self, question: Size, version: Version) {
  solution = @model.questions[question].topic.solutions[version]
  reply = @send("host", "CORRECT {question + 1} {solution}")
  if question == @model.questions.size - 1 {
    expect reply == "ERR still_open"
  } else {
    expect reply == "OK"
    @model.questions[question].version = version
  }
}

fn Night.step(edit self, step: Step) {
  match step {
    :draft(player, pick) => if @players().has(player) { @draft(player, pick) }
    :all_answer_and_move_on(picks, next) => {
      for player in @players().filter(player => player is not :bo) {
        @draft(player, picks[player.team])
      }

      expect @send("host", "CLOSE {@model.questions.size}") == "OK"
      @ask(next)
    }
    :let_time_run_out(next) => {
      if @model.is_paused { @set_paused(false) }
      wait(60s)
      @ask(next)
    }
    :rule(question, pick, is_accepted) => @rule(question % @model.questions.size, pick, is_accepted)
    :correct(question, version) => @correct(question % @model.questions.size, version)
    :add_team => @add_team()
    :pause => @set_paused(true)
    :resume => @set_paused(false)
    :restart(how) => @restart(how)
    :reconnect(player) => if @players().has(player) {
      @disconnect(player.label)
      @join(player)
    }
    :reconnect_host => {
      @disconnect("host")
      expect @send("host", "HOST {host_token}") == "OK"
    }
  }
}

// The model only knows whether the clock is paused, so this leaves out the seconds.
fn Night.look_at(edit self, connection: Str) -> List<Text> {
  show(edit @screens[connection], exchange(connection, ""))
  shown_lines(@screens[connection])
    .filter(line => not line.starts_with("TIME "))
    .map(line => if line.starts_with("PAUSED ") { "{line.cut_last(' ').0}" } else { line })
}

fn expect_as_modeled(first: Topic, steps: [Step]) {
  with_server(() => {
    var night = Night {}
    for _ in 0..2 { night.add_team() }
    night.ask(first)
    for step in steps {
      night.step(step)
      expect night.look_at("host") == night.model.host_lines()
      for player in night.players() {
        expect night.look_at(player.label) == night.model.team_lines(player.team)
      }
    }
  })
}

test "after every step, each screen shows what a plain model says" (first: Topic, steps: Steps) {
  expect_as_modeled(first, steps)
}

// A generated night is seldom this long or this lucky.
test "a team that joins mid-question builds a streak, which a late ruling completes" {
  expect_as_modeled(:word, [
    :all_answer_and_move_on([0, 6, 0, 0], :number),
    :add_team,
    :all_answer_and_move_on([3, 0, 1, 0], :order),
    :all_answer_and_move_on([0, 2, 1, 0], :word),
    :all_answer_and_move_on([5, 6, 4, 0], :number),
    :add_team,
    :all_answer_and_move_on([3, 4, 2, 0], :order),
    :draft(:di, 0),
    :let_time_run_out(:word),
    :rule(3, 5, true),
    :reconnect_host,
    :reconnect(:di),
  ])
}

test "a streak goes on through pauses and restarts, and a late ruling completes it" {
  var steps = List<Step>()
  for (how, pick) in [(Stop.kill, u8(0)), (:power_cut, 4), (:sigterm, 1)] {
    steps += [:draft(:bo, pick), :restart(how), :draft(:ann, none), :resume, :draft(:cy, 5), :pause]
    steps += [:restart(how), :let_time_run_out(:word)]
  }

  expect_as_modeled(:word, steps + [:pause, :rule(1, 5, true), :restart(:power_cut)])
}

test "each kind of question is corrected and put back, around rulings, a pause and a restart" {
  var steps: List<Step> = [:add_team, :add_team]
  for next in [Topic.number, :order, :word] {
    steps.push(:all_answer_and_move_on([0, 2, 3, 4], next))
  }

  for question in [u8(0), 1, 2] {
    steps += [:rule(question, 3, false), :correct(question, 1), :rule(question, 4, true), :pause]
    steps += [:restart(:kill), :correct(question, 0), :resume, :reconnect(:ann)]
  }

  expect_as_modeled(:word, steps)
}
