// The whole state of a quiz. Its secrets are private to this module, which only gives out each
// viewer's View.
import sha256
import ./board { Board }
import ./question { Prompt, Question, Spelling }
import ./refusal { Refusal }
import ./round { Round, Ruling }
import ./teams { Name, TeamId }

const max_questions = 200

pub type Seconds = Int where 1 <= it <= 86_400

// What's on a team's sheet, and who last wrote on it. There's no answer if they rubbed it out.
pub data Draft { author: Name, answer: Spelling? }

type OpenQuestion {
  question: Question,
  deadline: MonotonicTime,
  seconds_left: Int,  // as of the last tick, so that everyone is shown the same count
  drafts: Map<TeamId, Frozen<Draft>> = Map(),
}

// Every change copies the Quiz, so its large parts are Frozen, which the copies share.
pub type Quiz {
  pub readonly board: Frozen<Board>,
  codes: Frozen<List<Text>>,  // each team's secret, by TeamId
  open: OpenQuestion? = none,
}

pub fn Quiz.new() -> Quiz { Quiz { board: Frozen.of(Board()), codes: Frozen.of([]) } }

// ## Teams

pub fn Quiz.team_with_code(self, code: Str) -> TeamId? {
  @codes.find_where(known => sha256.constant_time_eq(known, code))
}

pub fn Quiz.add_team(edit self, name: Name, code: Str) {
  require @team_with_code(code) is none

  @board.edit_value(board => board.add_team(name))
  @codes.edit_value(codes => codes.push(code))
}

// ## Opening and closing

pub fn Quiz.ask(edit self, question: Question, seconds: Seconds, now: MonotonicTime) {
  if @open is not none { fail Refusal.still_open }
  if @board.rounds.size >= max_questions { fail Refusal.too_many_questions }
  @open = OpenQuestion { question, deadline: now + 1s * seconds, seconds_left: seconds }
}

// Questions are numbered from 1. A command names its question, so one that's delayed can't land on
// the next.
fn Quiz.check_is_open(self, number: Int) {
  if 1 <= number <= @board.rounds.size { fail Refusal.closed }
  if @open is none or number != @board.rounds.size + 1 { fail Refusal.no_such_question }
}

pub fn Quiz.close_early(edit self, number: Int) {
  @check_is_open(number)
  @close()
}

fn Quiz.close(edit self) {
  open = @open.take() else panic("only an open question is closed")
  @board.edit_value(board => board.add_round(open.marked()))
}

fn OpenQuestion.marked(self) -> Round {
  var round = Round(@question)
  for team, draft in @drafts {
    if draft.answer is some(answer) { round.hand_in(team, answer) }
  }

  round
}

// When the countdown next changes, or none if no question is open.
pub fn Quiz.next_tick(self) -> MonotonicTime? {
  open = try @open
  open.deadline - 1s * (open.seconds_left - 1)
}

// Brings the countdown up to date, and closes the question if its time is up.
pub fn Quiz.tick(edit self, now: MonotonicTime) {
  edit open = @open else return
  if now >= open.deadline { return @close() }
  open.seconds_left = (open.deadline - now).round_up(1s).seconds()
}

// ## Drafts

pub fn Quiz.set_draft(edit self, team: TeamId, number: Int, draft: Draft, now: MonotonicTime) {
  @check_is_open(number)
  edit open = @open else panic("the question is open")

  // The deadline decides, even if the tick that closes the question is running late.
  if now >= open.deadline { fail Refusal.closed }
  open.drafts[team] = Frozen.of(draft)
}

// ## Rulings

pub fn Quiz.rule(edit self, number: Int, spelling: Str, ruling: Ruling) {
  if @open is not none and number == @board.rounds.size + 1 { fail Refusal.still_open }
  if not (1 <= number <= @board.rounds.size) { fail Refusal.no_such_question }
  @board.edit_value(board => board.rule(number - 1, spelling, ruling))
}

// ## Views

pub type Viewer = host | team(TeamId)

// A team sees its own sheet. The host only sees how many teams have an answer.
pub type Sheets = own(Draft?) | answered(Int)

pub data OpenView { number: Int, prompt: Prompt, seconds_left: Int, sheets: Sheets }

// All that one viewer may know.
pub data View {
  board: Frozen<Board>,
  codes: List<Text> = [],  // only for the host
  open: OpenView? = none,
}

pub fn View.empty() -> View { View { board: Frozen.of(Board()) } }

// Both have to be one viewer's Views of one Quiz.
pub fn View.differs_from(self, earlier: View) -> Bool {
  @board.revision != earlier.board.revision or @open != earlier.open
}

pub fn Quiz.view(self, viewer: Viewer) -> View {
  View {
    board: @board,
    codes: if viewer is :host { @codes.value } else { [] },
    open: @open.map(open => open.view(viewer, @board.rounds.size + 1)),
  }
}

fn OpenQuestion.view(self, viewer: Viewer, number: Int) -> OpenView {
  sheets: Sheets = match viewer {
    :host => :answered(@drafts.count((_, draft) => draft.answer is not none))
    :team(team) => :own(@drafts.get(team)?.value)
  }

  OpenView { number, prompt: @question.prompt, seconds_left: @seconds_left, sheets }
}
