// What's saved of a quiz: the entries that lead from one Quiz to a later one, and the Quiz that a
// restart makes of them. An entry holds a command's outcome, so a restart never marks anything.
part of quiz

pub type Entry =
  | team(name: Name, code: Text)
  | asked(question: Question, left: TimeLeft)
  | clock(left: TimeLeft)
  | draft(team: TeamId, draft: Draft)
  | closed(round: SavedRound)
  | revised(index: Size, round: SavedRound)  // after a ruling or a correction

// Saved logs know `revised` by its old name.
pub Entry is Bytes { revised as "ruled" }

// Any number of changes may have been made since `earlier`.
pub fn Quiz.entries_since(self, earlier: Quiz) -> List<Entry> {
  var entries = List<Entry>()
  for team in earlier.codes.size..@codes.size {
    entries.push(:team(@board.teams[team], @codes[team]))
  }

  if @board.revision != earlier.board.revision {
    for index, round in @board.rounds {
      match earlier.board.rounds.get(index) {
        none => entries.push(:closed(round.saved()))
        some(was) => if was.marks != round.marks
            or was.question.solution != round.question.solution {
          entries.push(:revised(index, round.saved()))
        }
      }
    }
  }

  open = @open else return entries
  if earlier.open is some(was) and earlier.board.rounds.size == @board.rounds.size {
    entries + open.entries_since(was)
  } else {
    entries.push(:asked(open.question, open.time_to_save()))
    entries + open.drafts.map((team, draft) => Entry.draft(team, draft.value))
  }
}

fn OpenQuestion.entries_since(self, earlier: OpenQuestion) -> List<Entry> {
  var entries = List<Entry>()
  if @countdown != earlier.countdown or @seconds_left != earlier.seconds_left {
    entries.push(:clock(@time_to_save()))
  }

  for team, draft in @drafts {
    if earlier.drafts.get(team) is some(was) and was == draft { continue }
    entries.push(:draft(team, draft.value))
  }

  entries
}

// Each tick is saved, so a running question comes back with at most a second too much.
fn OpenQuestion.time_to_save(self) -> TimeLeft {
  match @countdown {
    :running(_) => 1s * @seconds_left
    :paused(left) => left
  }
}

// What the entries so far add up to. It has no standings, which are worked out once, at the end.
pub type Replay {
  teams: List<Name> = [],
  codes: List<Text> = [],
  rounds: List<SavedRound> = [],
  open: OpenQuestion? = none,
}
  claim @codes.size == @teams.size
  claim every team, code in @codes { not @codes[..team].has(code) }
  claim if @open is some(open) { open.countdown is :paused(_) }

pub fn Replay.new() -> Replay { Replay {} }

// Returns false if the entry can't follow the earlier ones.
pub fn Replay.add(edit self, entry: Entry) -> Bool {
  match entry {
    :team(name, code) => {
      if @codes.has(code) { return false }
      @teams.push(name)
      @codes.push(code)
    }
    :asked(question, left) => {
      @open = OpenQuestion { question, countdown: :paused(left), seconds_left: whole_seconds(left) }
    }
    :clock(left) => {
      edit open = @open else return false
      open.pause_with(left)
    }
    :draft(team, draft) => {
      edit open = @open else return false
      open.drafts[team] = Frozen.of(draft)
    }
    :closed(round) => {
      @rounds.push(round)
      @open = none
    }
    :revised(index, round) => {
      if index >= @rounds.size { return false }
      @rounds[index] = round
    }
  }

  true
}

pub fn Replay.quiz(self) -> Quiz {
  // No clock runs after a restart, until the host resumes it.
  claim result.open is none or result.is_paused()

  rounds = @rounds.map(round => Frozen.of(round.restored()))
  Quiz { board: Frozen.of(Board.restored(@teams, rounds)), codes: Frozen.of(@codes), open: @open }
}
