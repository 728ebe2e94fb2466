// The quiz that all connections share. Each command is one change to it, and a change that fails
// or panics leaves it as it was.
import clock
import shared_state { SharedState }
import ./commands { HostCommand }
import ./quiz { Quiz }

// A code is typed on a phone, so it has no characters that look alike. It has 59 random bits.
const code_alphabet = "abcdefghjkmnpqrstuvwxyz23456789"
const code_size = 12

pub shared port Room = SharedState<Quiz>

pub fn new() -> SharedState<Quiz> { shared_state.new(Quiz()) }

pub fn run_for_host(command: HostCommand) {
  shared_state.change(Room, (quiz, _) => match command {
    :add_team(name) => quiz.add_team(name, unused_code(quiz))
  })
}

fn unused_code(quiz: Quiz) -> Text {
  loop {
    var code = ""
    for _ in 0..code_size {
      code.push_char(Char(code_alphabet[clock.random_id(code_alphabet.size)]))
    }

    if not quiz.has_code(code) { return code }
  }
}
