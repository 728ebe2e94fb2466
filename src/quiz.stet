// The whole state of a quiz. Its secrets are private to this module, which only gives out each
// viewer's View, and the entries that are saved.
part entries, events, late_rulings

import bytes { Bytes }
import sha256
import unicode
import ./board { Board }
import ./marking { Meaning }
import ./question { Prompt, Question, Spelling }
import ./refusal { Refusal }
import ./round { Round, Ruling, SavedRound }
import ./solutions
import ./teams { Name, TeamId }

const max_questions = 200

pub type Seconds = Int where 1 <= it <= 86_400

// What's on a team's sheet, and who last wrote on it. There's no answer if they rubbed it out.
pub data Draft { author: Name, answer: Spelling? }

pub type TimeLeft = Duration where it > 0s

type Countdown = running(deadline: MonotonicTime) | paused(left: TimeLeft)

type OpenQuestion {
  question: Question,
  countdown: Countdown,
  seconds_left: Int,  // as of the last tick or pause, so that everyone is shown the same count
  drafts: Map<TeamId, Frozen<Draft>> = Map(),
}
  claim @seconds_left >= 1

// Every change copies the Quiz, so its large parts are Frozen, which the copies share.
pub type Quiz {
  pub readonly board: Frozen<Board>,
  codes: Frozen<List<Text>>,  // each team's secret, by TeamId
  open: OpenQuestion? = none,
}
  // Each team has one code, which no other team has.
  claim @codes.size == @board.teams.size
  claim every team, code in @codes { not @codes[..team].has(code) }

  // Everyone is shown the names, so no team is registered under one that has any team's code. A
  // saved quiz may have such a name already, so this can't be claimed of every Quiz.
  claim every method {
    every team in (old self).codes.size..@codes.size {
      every code in @codes { not unicode.fold_full(@board.teams[team]).contains(code) }
    }
  }

  claim every method { @follows(old self) }
  claim every method {
    if fails { identical(self, old self) }
  }

  // Only a draft changes a sheet. `apply` just calls the other methods.
  claim every method except [set_draft, apply] {
    if old @open is some(before) and @open is some(after) { identical(after.drafts, before.drafts) }
  }

  // Only a correction changes a closed question's solution.
  claim every method except [correct, apply] {
    every i, round in old @board.rounds { @board.rounds[i].question == round.question }
  }

  // A paused question keeps its sheets and its time, until the host resumes or closes it.
  claim every pub method except [resume, close_early, apply] {
    if (old self).is_paused() { identical(@open, old @open) }
  }

spec fn Quiz.is_paused(self) -> Bool { @open is some(open) and open.countdown is :paused(_) }

// What the open question has left at that moment, which may be less than nothing.
spec fn OpenQuestion.left_at(self, now: MonotonicTime) -> Duration {
  match @countdown {
    :running(deadline) => deadline - now
    :paused(left) => left
  }
}

pub spec fn Quiz.follows(self, earlier: Quiz) -> Bool {
  @board.follows(earlier.board) and earlier.codes.is_prefix_of(@codes)
}

// So `follows` holds across any number of changes.
pub proof fn following_is_transitive(first: Quiz, second: Quiz, third: Quiz) {
  require second.follows(first) and third.follows(second)
  claim third.follows(first)
}

pub fn Quiz.new() -> Quiz { Quiz { board: Frozen.of(Board()), codes: Frozen.of([]) } }

// ## Teams

pub fn Quiz.team_with_code(self, code: Str) -> TeamId? {
  claim every team, known in @codes { (result == team) == (known == code) }
  claim if result is some(team) { team < @board.teams.size }

  @codes.find_where(known => sha256.constant_time_eq(known, code))
}

// Says whether the name has a code in it, if a team with `new_code` is added.
pub fn Quiz.gives_away_code(self, name: Name, new_code: Str) -> Bool {
  folded = unicode.fold_full(name)
  folded.contains(new_code) or @codes.any(code => folded.contains(code))
}

pub fn Quiz.add_team(edit self, name: Name, code: Str) {
  proved require @team_with_code(code) is none

  claim succeeds == ((old @board).has_room_for(name) and not (old self).gives_away_code(name, code))

  // The new code admits its holder to the new team, and every other code works as it did.
  claim if succeeds {
    @board.teams == old @board.teams + [name] and @team_with_code(code) == old @board.teams.size
  }

  claim every other: Text {
    other == code or @team_with_code(other) == (old self).team_with_code(other)
  }

  claim if succeeds { @codes == old @codes + [code] }
  claim identical(@board.rounds, old @board.rounds) and identical(@open, old @open)

  if @gives_away_code(name, code) { fail Refusal.bad_name }
  @board.edit_value(board => board.add_team(name))
  @codes.edit_value(codes => codes.push(code))
}

// ## Opening and closing

pub fn Quiz.ask(edit self, question: Question, seconds: Seconds, now: MonotonicTime) {
  claim identical(@board, old @board)
  claim succeeds == (old @open is none and @board.rounds.size < max_questions)
  claim if succeeds {
    @open is some(open)
      and open.question == question
      and open.countdown == :running(now + 1s * seconds)
      and open.drafts.is_empty()
  }

  if @open is not none { fail Refusal.still_open }
  if @board.rounds.size >= max_questions { fail Refusal.too_many_questions }
  @open = OpenQuestion { question, countdown: :running(now + 1s * seconds), seconds_left: seconds }
}

// Questions are numbered from 1. A command names its question, so one that's delayed can't land on
// the next.
fn Quiz.check_is_open(self, number: Int) {
  if 1 <= number <= @board.rounds.size { fail Refusal.closed }
  if @open is none or number != @board.rounds.size + 1 { fail Refusal.no_such_question }
}

// A closing adds one round, whose answers are just what was on each team's sheet. Each is marked
// against that question's solution.
spec fn is_closing(before: Quiz, after: Quiz) -> Bool {
  open = before.open else return false
  round = after.board.rounds.last() else return false
  after.open is none
    and identical(after.board.rounds[..after.board.rounds.size - 1], before.board.rounds[..])
    and after.board.teams == before.board.teams
    and round.question == open.question
    and round.has_first_marks()
    and every team: TeamId {
      round.answers.get(team)?.spelling == open.drafts.get(team)?.answer
    }
}

pub fn Quiz.close_early(edit self, number: Int) {
  claim succeeds == (old @open is not none and number == old @board.rounds.size + 1)
  claim if succeeds { is_closing(old self, self) }

  @check_is_open(number)
  @close()
}

fn Quiz.close(edit self) {
  open = @open.take() else panic("only an open question is closed")
  @board.edit_value(board => board.add_round(open.marked()))
}

fn OpenQuestion.marked(self) -> Round {
  claim result.question == @question and result.has_first_marks()
  claim every team: TeamId {
    result.answers.get(team)?.spelling == @drafts.get(team)?.answer
  }

  var round = Round(@question)
  for team, draft in @drafts {
    invariant round.question == @question and round.has_first_marks()
    invariant every id: TeamId {
      round.answers.get(id)?.spelling == if _rest.has(id) { none } else { @drafts.get(id)?.answer }
    }

    if draft.answer is some(answer) { round.hand_in(team, answer) }
  }

  round
}

// ## The clock

// When the countdown next changes, or none if no question is running.
pub fn Quiz.next_tick(self) -> MonotonicTime? {
  // The clock is never told to sleep past the deadline.
  claim if @open is some(open) and open.countdown is :running(deadline) {
    result is some(time) and time <= deadline
  } else {
    result is none
  }

  open = try @open
  :running(deadline) = open.countdown else return none
  deadline - 1s * (open.seconds_left - 1)
}

pub fn Quiz.is_due(self, now: MonotonicTime) -> Bool {
  @open is some(open) and open.countdown is :running(deadline) and now >= deadline
}

// Brings the countdown up to date, and closes the question if its time is up.
pub fn Quiz.tick(edit self, now: MonotonicTime) {
  claim if old @open is some(before) and before.left_at(now) > 0s {
    identical(@board, old @board)
      and @open is some(after)
      and identical(after, OpenQuestion { ..before, seconds_left: after.seconds_left })
  } else {
    @open is none
  }

  claim if old @open is not none and @open is none { is_closing(old self, self) }

  // The countdown is the time that's left, rounded up. No question stays open for over a day.
  claim if @open is some(open) and open.countdown is :running(deadline) and deadline - now <= 24h {
    1s * (open.seconds_left - 1) < deadline - now <= 1s * open.seconds_left
  }

  edit open = @open else return
  :running(deadline) = open.countdown else return
  if now >= deadline { return @close() }
  open.seconds_left = whole_seconds(deadline - now)
}

// The two differ at most in the seconds that they show.
pub spec fn Quiz.differs_only_in_count(self, other: Quiz) -> Bool {
  identical(@board, other.board) and @codes == other.codes and match (@open, other.open) {
    (some(one), some(another)) =>
      identical(one, OpenQuestion { ..another, seconds_left: one.seconds_left })
    (none, none) => true
    else => false
  }
}

fn whole_seconds(left: TimeLeft) -> Int { left.round_up(1s).seconds() }

// Nothing that's marked or scored has changed.
spec fn only_the_clock_differs(before: Quiz, after: Quiz) -> Bool {
  identical(after.board, before.board)
    and before.open is some(earlier)
    and after.open is some(later)
    and later.question == earlier.question
    and identical(later.drafts, earlier.drafts)
}

spec fn Quiz.has_time_for(self, number: Int, now: MonotonicTime) -> Bool {
  @open is some(open) and number == @board.rounds.size + 1 and open.left_at(now) > 0s
}

pub fn Quiz.pause(edit self, number: Int, now: MonotonicTime) {
  claim succeeds == (old self).has_time_for(number, now)
  claim if succeeds { @is_paused() and only_the_clock_differs(old self, self) }
  claim if old @open is some(before) and @open is some(after) {
    after.left_at(now) == before.left_at(now)
  }

  @check_has_time(number, now)
  edit open = @open else panic("the question is open")
  if open.countdown is :running(deadline) { open.pause_with(deadline - now) }
}

fn OpenQuestion.pause_with(edit self, left: TimeLeft) {
  (@countdown, @seconds_left) = (:paused(left), whole_seconds(left))
}

pub fn Quiz.resume(edit self, number: Int, now: MonotonicTime) {
  claim succeeds == (old self).has_time_for(number, now)
  claim if succeeds { only_the_clock_differs(old self, self) }
  claim if succeeds and old @open is some(before) {
    @open is some(after) and after.countdown == :running(now + before.left_at(now))
  }

  claim if not (old self).is_paused() { identical(self, old self) }

  @check_has_time(number, now)
  edit open = @open else panic("the question is open")
  if open.countdown is :paused(left) { open.countdown = :running(now + left) }
}

// The deadline decides, even if the tick that closes the question is running late.
fn Quiz.check_has_time(self, number: Int, now: MonotonicTime) {
  @check_is_open(number)
  if @is_due(now) { fail Refusal.closed }
}

// ## Drafts

pub fn Quiz.set_draft(edit self, team: TeamId, number: Int, draft: Draft, now: MonotonicTime) {
  // One deadline decides for every team.
  claim succeeds == ((old self).has_time_for(number, now) and not (old self).is_paused())
  claim if succeeds {
    @open is some(after) and after.drafts.get(team)?.value == draft
  }

  // No rival can tell that this team wrote anything.
  claim every rival: TeamId {
    rival == team or identical(@view(:team(rival)), (old self).view(:team(rival)))
  }

  @check_has_time(number, now)
  edit open = @open else panic("the question is open")
  if open.countdown is :paused(_) { fail Refusal.paused }
  open.drafts[team] = Frozen.of(draft)
}

// ## Rulings and corrections

pub fn Quiz.rule(edit self, number: Int, spelling: Str, ruling: Ruling) {
  spec rounds = old @board.rounds
  spec is_closed = 1 <= number <= rounds.size

  // However old the question is, the host can rule on any answer that was given, and on no other.
  claim succeeds
    == (is_closed and any _, answer in rounds[number - 1].answers {
      answer.meaning == rounds[number - 1].meaning_of(spelling)
    })

  // It marks that answer to that question, and leaves all else alone.
  claim if succeeds {
    every i, round in @board.rounds {
      every meaning: Meaning {
        round.marks.get(meaning)
          == if i == number - 1 and meaning == round.meaning_of(spelling) {
            some(ruling.mark)
          } else {
            rounds[i].marks.get(meaning)
          }
      }
    }
  }

  claim @board.rounds.size == rounds.size and @board.teams == old @board.teams
  claim identical(@open, old @open)

  @check_is_closed(number)
  @board.edit_value(board => board.rule(number - 1, spelling, ruling))
}

pub fn Quiz.correct(edit self, number: Int, written: Str) {
  spec rounds = old @board.rounds

  // However old the question is, the host can give it any solution of its kind.
  claim succeeds
    == (1 <= number <= rounds.size
      and solutions.read(rounds[number - 1].question.prompt.kind, written) is not none)

  claim if old @open is not none and number == rounds.size + 1 { fails Refusal.still_open }

  claim if succeeds {
    solutions.read(rounds[number - 1].question.prompt.kind, written) is some(solution)
      and @board.rounds[number - 1].question.solution == solution
      and every meaning: Meaning {
        @board.rounds[number - 1].marks.get(meaning)
          == rounds[number - 1].mark_against(solution, meaning)
      }
  }

  // It leaves all else alone. That its own prompt and answers stay is part of `follows`.
  claim every i, round in rounds { i == number - 1 or identical(@board.rounds[i], round) }
  claim @board.rounds.size == rounds.size and @board.teams == old @board.teams
  claim identical(@open, old @open) and @codes == old @codes

  @check_is_closed(number)
  kind = @board.rounds[number - 1].question.prompt.kind
  solution = solutions.read(kind, written) else fail Refusal.bad_solution
  @board.edit_value(board => board.correct(number - 1, solution))
}

fn Quiz.check_is_closed(self, number: Int) {
  if @open is not none and number == @board.rounds.size + 1 { fail Refusal.still_open }
  if not (1 <= number <= @board.rounds.size) { fail Refusal.no_such_question }
}

// ## Views

pub type Viewer = host | team(TeamId)

// A team sees its own sheet. The host only sees how many teams have an answer.
pub type Sheets = own(Draft?) | answered(Int)

pub data OpenView {
  number: Int,
  prompt: Prompt,
  seconds_left: Int,
  is_paused: Bool,
  sheets: Sheets,
}

// All that one viewer may know.
pub data View {
  board: Frozen<Board>,
  codes: List<Text> = [],  // only for the host
  open: OpenView? = none,
}

pub fn View.empty() -> View { View { board: Frozen.of(Board()) } }

// Both have to be one viewer's Views of one Quiz.
pub fn View.differs_from(self, earlier: View) -> Bool {
  @board.revision != earlier.board.revision or @open != earlier.open
}

// However far behind a viewer is, `differs_from` notices any change to its View.
pub proof fn no_change_is_missed(earlier: Quiz, later: Quiz, viewer: Viewer) {
  require later.follows(earlier)

  claim later.view(viewer).differs_from(earlier.view(viewer))
    == not identical(later.view(viewer), earlier.view(viewer))
}

pub fn Quiz.view(self, viewer: Viewer) -> View {
  View {
    board: @board,
    codes: if viewer is :host { @codes.value } else { [] },
    open: @open.map(open => open.view(viewer, @board.rounds.size + 1)),
  }
}

fn OpenQuestion.view(self, viewer: Viewer, number: Int) -> OpenView {
  sheets: Sheets = match viewer {
    :host => :answered(@drafts.count((_, draft) => draft.answer is not none))
    :team(team) => :own(@drafts.get(team)?.value)
  }

  is_paused = @countdown is :paused(_)
  OpenView { number, prompt: @question.prompt, seconds_left: @seconds_left, is_paused, sheets }
}

// The two quizzes may have different codes, solutions and rivals' drafts, and the team can't tell.
pub proof fn a_team_sees_no_secrets(first: Quiz, second: Quiz, team: TeamId) {
  require identical(first.board, second.board)
  require first.open is some(one)
    and second.open is some(other)
    and one.question.prompt == other.question.prompt
    and one.seconds_left == other.seconds_left
    and (one.countdown is :paused(_)) == (other.countdown is :paused(_))
    and one.drafts.get(team) == other.drafts.get(team)

  claim identical(first.view(:team(team)), second.view(:team(team)))
}

// The two may have different codes, solutions to the open question, and rivals' drafts.
pub spec fn Quiz.differs_only_in_secrets(self, other: Quiz, team: TeamId) -> Bool {
  if not identical(@board, other.board) { return false }
  one = @open else return other.open is none
  other.open is some(another)
    and one.question.prompt == another.question.prompt
    and one.countdown == another.countdown
    and one.seconds_left == another.seconds_left
    and one.drafts.get(team) == another.drafts.get(team)
}
