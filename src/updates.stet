// Writes the lines that bring a client from one View to a later one. There's no queue of events, so
// a client that falls behind skips ahead, and one that reconnects starts from the empty View.
import ./board { Board }
import ./numbers
import ./ordering
import ./question { Kind, Prompt, Solution }
import ./quiz { Sheets, View, Viewer }
import ./round { Round }
import ./scoring { Standing }
import ./teams { TeamId }

const piece_size = 16 << 10

// A whole night's history can take megabytes, so the lines are passed to `send` in pieces.
pub fn write<E>(before: View, after: View, viewer: Viewer, send: fn(Str) fails E) fails E {
  var out = ""
  if after.board.revision != before.board.revision {
    add_teams(edit out, before, after)
    for index, round in after.board.rounds {
      add_round(edit out, before, index + 1, round, viewer)
      if out.size >= piece_size { send(replace(edit out, "")) }
    }

    add_standings(edit out, before.board, after.board)
  }

  add_open_question(edit out, before, after)
  if not out.is_empty() { send(out) }
}

fn add_teams(edit out: Text, before: View, after: View) {
  for team in before.codes.size..after.codes.size {
    out.add("TEAM {after.codes[team]} {after.board.teams[team]}\n")
  }
}

fn add_round(edit out: Text, before: View, number: Int, round: Round, viewer: Viewer) {
  shown = before.board.rounds.get(number - 1)
  if shown is none and before.open?.number != number {
    add_prompt(edit out, number, round.question.prompt)
  }

  if shown is not some(earlier) or earlier.question.solution != round.question.solution {
    out.add("CLOSED {number} {solution_text(round.question.solution)}\n")
  }

  match viewer {
    :host => add_groups(edit out, number, shown, round)
    :team(team) => add_mark(edit out, number, shown, round, team)
  }
}

fn add_groups(edit out: Text, number: Int, shown: Frozen<Round>?, round: Round) {
  if shown is some(earlier) and earlier.marks == round.marks { return }
  for group in round.groups() {
    if shown is some(earlier) and earlier.marks[group.answer.meaning] == group.mark { continue }
    out.add("GROUP {number} {group.mark.name} {group.size} {group.answer.spelling}\n")
  }
}

fn add_mark(edit out: Text, number: Int, shown: Frozen<Round>?, round: Round, team: TeamId) {
  mark = round.mark_of(team) else return
  if shown is some(earlier) and earlier.mark_of(team) == mark { return }
  out.add("MARK {number} {mark.name} {round.answers[team].spelling}\n")
}

fn add_standings(edit out: Text, before: Board, after: Board) {
  var changed = List<TeamId>()
  for team, standing in after.standings {
    if before.standings.get(team) != standing { changed.push(team) }
  }

  changed.sort_by(team => after.standings[team].rank)
  for team in changed {
    Standing { rank, score } = after.standings[team]
    out.add("STANDING {rank} {score.total} {score.bonus} {score.streak} {after.teams[team]}\n")
  }
}

fn add_open_question(edit out: Text, before: View, after: View) {
  open = after.open else return
  shown = if before.open?.number == open.number { before.open } else { none }
  if shown is none { add_prompt(edit out, open.number, open.prompt) }
  if shown?.seconds_left != open.seconds_left or shown?.is_paused != open.is_paused {
    verb = if open.is_paused { "PAUSED" } else { "TIME" }
    out.add("{verb} {open.number} {open.seconds_left}\n")
  }

  if shown?.sheets != open.sheets { add_sheets(edit out, open.number, open.sheets) }
}

fn add_sheets(edit out: Text, number: Int, sheets: Sheets) {
  match sheets {
    :answered(count) => out.add("ANSWERED {number} {count}\n")
    :own(some(draft)) => out.add("DRAFT {number} {draft.author} | {draft.answer else ""}\n")
    :own(none) => {}
  }
}

fn add_prompt(edit out: Text, number: Int, prompt: Prompt) {
  out.add("QUESTION {number} {kind_name(prompt.kind)} {prompt.points} {prompt.text}\n")
  if prompt.kind is :order(items) {
    for index, item in items {
      out.add("ITEM {number} {Char(ordering.letters[index])} {item}\n")
    }
  }
}

table kind_name(kind: Kind) -> Str {
  :word     => "word"
  :number   => "number"
  :order(_) => "order"
}

fn solution_text(solution: Solution) -> Text {
  match solution {
    :word(spellings) => spellings.join(" | ")
    :number(value, margin) => "{numbers.text(value)} | {numbers.text(margin)}"
    :order(letters) => letters
  }
}
