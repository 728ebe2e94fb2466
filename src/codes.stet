// Makes the codes that admit players to their teams.
import clock
import ./quiz { Quiz }

// A code is typed on a phone, so it has no characters that look alike. It has 79 random bits,
// and is long enough for auth_throttle to exempt it from the limit on wrong tries.
const alphabet = "abcdefghjkmnpqrstuvwxyz23456789"
const code_size = 16

pub fn unused_in(quiz: Quiz) -> Text {
  claim quiz.team_with_code(result) is none

  loop {
    var code = ""
    for _ in 0..code_size {
      code.push_char(Char(alphabet[clock.random_id(alphabet.size)]))
    }

    if quiz.team_with_code(code) is none { return code }
  }
}
