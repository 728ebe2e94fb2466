// The whole state of a quiz. Its secrets are private to this module, which only gives out each
// viewer's View, and the entries that are saved. This file has the type and what's true of all its
// methods, which are in the parts.
part quiz/registering, quiz/asking, quiz/countdown, quiz/drafts, quiz/rulings, quiz/views
part quiz/entries, quiz/events, quiz/late_rulings, quiz/secrets

import bytes { Bytes }
import sha256
import unicode
import ./board { Board }
import ./marking { Meaning }
import ./question { Prompt, Question, Spelling }
import ./refusal { Refusal }
import ./round { Round, Ruling, SavedRound }
import ./solutions
import ./teams { Name, TeamId }

pub type Seconds = Int where 1 <= it <= 86_400

// What's on a team's sheet, and who last wrote on it. There's no answer if they rubbed it out.
pub data Draft { author: Name, answer: Spelling? }

pub type TimeLeft = Duration where it > 0s

type Countdown = running(deadline: MonotonicTime) | paused(left: TimeLeft)

type OpenQuestion {
  question: Question,
  countdown: Countdown,
  seconds_left: Int,  // as of the last tick or pause, so that everyone is shown the same count
  drafts: Map<TeamId, Frozen<Draft>> = Map(),
}
  claim @seconds_left >= 1

// Every change copies the Quiz, so its large parts are Frozen, which the copies share.
pub type Quiz {
  pub readonly board: Frozen<Board>,
  codes: Frozen<List<Text>>,  // each team's secret, by TeamId
  open: OpenQuestion? = none,
}
  // Each team has one code, which no other team has.
  claim @codes.size == @board.teams.size
  claim every team, code in @codes { not @codes[..team].has(code) }

  // Everyone is shown the names, so no team is registered under one that has any team's code. A
  // saved quiz may have such a name already, so this can't be claimed of every Quiz.
  claim every method {
    every team in (old self).codes.size..@codes.size {
      every code in @codes { not unicode.fold_full(@board.teams[team]).contains(code) }
    }
  }

  claim every method { @follows(old self) }
  claim every method {
    if fails { identical(self, old self) }
  }

  // Only a draft changes a sheet. `apply` just calls the other methods.
  claim every method except [set_draft, apply] {
    if old @open is some(before) and @open is some(after) { identical(after.drafts, before.drafts) }
  }

  // Only a correction changes a closed question's solution.
  claim every method except [correct, apply] {
    every i, round in old @board.rounds { @board.rounds[i].question == round.question }
  }

  // A paused question keeps its sheets and its time, until the host resumes or closes it.
  claim every pub method except [resume, close_early, apply] {
    if (old self).is_paused() { identical(@open, old @open) }
  }

spec fn Quiz.is_paused(self) -> Bool { @open is some(open) and open.countdown is :paused(_) }

pub spec fn Quiz.follows(self, earlier: Quiz) -> Bool {
  @board.follows(earlier.board) and earlier.codes.is_prefix_of(@codes)
}

// So `follows` holds across any number of changes.
pub proof fn following_is_transitive(first: Quiz, second: Quiz, third: Quiz) {
  require second.follows(first) and third.follows(second)
  claim third.follows(first)
}

pub fn Quiz.new() -> Quiz { Quiz { board: Frozen.of(Board()), codes: Frozen.of([]) } }
