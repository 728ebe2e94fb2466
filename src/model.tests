// Plays generated quiz nights on the server and on a plain model, and compares what phones show.
import server/scenarios { close, wait }
import ./clients { receive, register, run_as_host, send, with_server }

with scenarios

// Every question is worth 10 points, and its solution is Canberra. Guesses in one group are
// identical.
table Guess | text: Str   | group: Int | first_mark: Str {
  exact     | "Canberra"  | 0          | "right"
  shouted   | "CANBERRA!" | 0          | "right"
  slashed   | "Can/berra" | 0          | "right"
  slipped   | "Canbera"   | 1          | "typo"
  garbled   | "Kanbera"   | 2          | "doubtful"
  spaced    | "kan bera"  | 2          | "doubtful"
  elsewhere | "Sydney"    | 3          | "wrong"
}

table Player | label: Str | team: Size {
  ann        | "Ann"      | 0
  bo         | "Bo"       | 0
  cy         | "Cy"       | 1
}

const team_names = ["Owls", "Foxes"]

type Step =
  | draft(Player, Guess?)
  | both_answer_and_move_on(owls: Guess, foxes: Guess)
  | let_time_run_out
  | rule(question: u8, guess: Guess, is_accepted: Bool)
  | reconnect(Player)

type Steps = List<Step> where it.size <= 20

// `sheets` has each team's guess for each question, of which the last is open.
type Model {
  sheets: List<[Guess?; 2]> = [],
  rulings: Map<(Int, Int), Text> = Map(),  // by question and group
}

fn Model.mark(self, question: Size, guess: Guess) -> Text {
  @rulings.get((question, guess.group)) else guess.first_mark
}

// Returns the total, the bonus and the streak.
fn Model.score(self, team: Size) -> (Int, Int, Int) {
  var right = 0, bonus = 0, streak = 0
  for question in 0..@sheets.size - 1 {
    mark = @sheets[question][team].map(guess => @mark(question, guess)) else "blank"
    streak = if mark is "right" | "typo" | "accepted" { streak + 1 } else { 0 }
    if streak > 0 { right += 1 }
    bonus += [2, 3, 4].count(length => streak >= length)
  }

  (10 * right + bonus, bonus, streak)
}

// What a phone shows: the latest line about each team's standing, each mark and the open draft.
type Screen = Map<Text, Text>

fn Model.screen(self, viewer: Size) -> Screen {
  var screen = Screen()
  for team, name in team_names {
    (total, bonus, streak) = @score(team)
    rank = if @score(1 - team).0 > total { 2 } else { 1 }
    screen[name] = "STANDING {rank} {total} {bonus} {streak} {name}"
  }

  for question, sheet in @sheets {
    guess = sheet[viewer] else continue
    number = question + 1
    if number == @sheets.size {
      screen["draft"] = guess.text
    } else {
      screen["{number}"] = "MARK {number} {@mark(question, guess)} {guess.text}"
    }
  }

  screen
}

fn show(edit screen: Screen, lines: [Text]) {
  for line in lines {
    match line.words().list() {
      ["STANDING", _, _, _, _, team] => screen[team] = line
      ["MARK", number, ..] => screen[number] = line
      ["CLOSED", ..] | ["DRAFT", _, _, "|"] => screen.swap_remove("draft")
      ["DRAFT", ..] => screen["draft"] = line.cut_text(" | ").1 else panic("a draft has a bar")
      else => {}
    }
  }
}

// Takes each step on both the server and the model.
type Night { codes: List<Text>, model: Model = Model {}, screens: List<Screen> }

fn Night.ask_next(edit self) {
  run_as_host("ASK word 60 10 Capital of Australia? | Canberra")
  @model.sheets.push([none, none])
}

fn Night.draft(edit self, player: Player, guess: Guess?) {
  number = @model.sheets.size
  lines = send(player.label, "DRAFT {number} {guess?.text else ""}")
  expect lines.has("OK")
  show(edit @screens[Int(player)], lines)
  @model.sheets[number - 1][player.team] = guess
}

fn Night.rule(edit self, question: Size, guess: Guess, is_accepted: Bool) {
  reply =
    send("host", "{if is_accepted { "ACCEPT" } else { "REJECT" }} {question + 1} {guess.text}")
  is_closed = question < @model.sheets.size - 1
  is_allowed = is_closed and @model.sheets[question].any(given => given?.group == guess.group)
  expect reply.has("OK") == is_allowed
  if is_allowed {
    @model.rulings[(question, guess.group)] = if is_accepted { "accepted" } else { "rejected" }
  }
}

fn Night.connect(edit self, player: Player) {
  edit screen = @screens[Int(player)]
  screen.clear()
  show(edit screen, send(player.label, "JOIN {@codes[player.team]} {player.label}"))
}

fn Night.step(edit self, step: Step) {
  match step {
    :draft(player, guess) => @draft(player, guess)
    :both_answer_and_move_on(owls, foxes) => {
      @draft(:ann, owls)
      @draft(:cy, foxes)
      run_as_host("CLOSE {@model.sheets.size}")
      @ask_next()
    }
    :let_time_run_out => {
      wait(60s)
      @ask_next()
    }
    :rule(question, guess, is_accepted) => @rule(question % @model.sheets.size, guess, is_accepted)
    :reconnect(player) => {
      close(player.label)
      @connect(player)
    }
  }
}

test "after every step, each phone shows what a plain model says" (steps: Steps) {
  with_server(() => {
    var night = Night {
      codes: team_names.map(name => register(name)),
      screens: List.filled(3, Screen()),
    }

    for player in Player.all { night.connect(player) }
    night.ask_next()
    for step in steps {
      night.step(step)
      for player in Player.all {
        show(edit night.screens[Int(player)], receive(player.label))
        expect night.screens[Int(player)] == night.model.screen(player.team)
      }
    }
  })
}
