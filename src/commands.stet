// Parses the lines that clients send.
import unicode
import ./ordering
import ./question { Kind, Points, Prompt, Question, Spelling }
import ./quiz { Draft, Seconds }
import ./refusal { Refusal }
import ./round { Ruling }
import ./solutions
import ./teams { Name, TeamId }

pub type SignIn = host(token: Text) | player(code: Text, name: Name)

pub type HostCommand =
  | add_team(Name)
  | ask(Question, Seconds)
  | pause(number: Int)
  | resume(number: Int)
  | close(number: Int)
  | rule(number: Int, spelling: Text, ruling: Ruling)
  | correct(number: Int, solution: Text)  // It can't be read until the question's kind is known.

// All that runner.stet can be given. A line that can't be read is one too, so that its reply takes
// its turn among the others.
pub type Command =
  | from_host(HostCommand)
  | draft(team: TeamId, number: Int, draft: Draft)
  | tick  // Only the clock gives this.
  | unreadable(Refusal)

pub fn from_host(line: [u8]) -> Command {
  :from_host(parse_host_command(line) catch why { return :unreadable(why) })
}

pub fn from_player(team: TeamId, author: Name, line: [u8]) -> Command {
  (number, answer) = parse_draft(line) catch why { return :unreadable(why) }
  :draft(team, number, Draft { author, answer })
}

pub fn parse_sign_in(line: [u8]) -> SignIn {
  (verb, rest) = split_verb(line)
  match verb {
    "HOST" => :host(rest)
    "JOIN" => {
      (code, name) = split_word(rest)
      :player(code.lower_ascii(), parse_name(name))
    }
    else => fail Refusal.sign_in_first
  }
}

fn parse_host_command(line: [u8]) -> HostCommand {
  (verb, rest) = split_verb(line)
  match verb {
    "TEAM" => :add_team(parse_name(rest))
    "ASK" => parse_ask(rest)
    "PAUSE" => :pause(parse_question_number(rest))
    "RESUME" => :resume(parse_question_number(rest))
    "CLOSE" => :close(parse_question_number(rest))
    "ACCEPT" => parse_ruling(rest, :accept)
    "REJECT" => parse_ruling(rest, :reject)
    "CORRECT" => parse_correction(rest)
    else => fail Refusal.unknown_command
  }
}

// Returns the question's number, and the answer unless it's being rubbed out.
fn parse_draft(line: [u8]) -> (Int, Spelling?) {
  (verb, rest) = split_verb(line)
  if verb != "DRAFT" { fail Refusal.unknown_command }
  (number_word, text) = split_word(rest)
  number = parse_question_number(number_word)
  if text.is_empty() { return (number, none) }
  (number, Spelling.of(text) else fail Refusal.too_long)
}

fn parse_ask(arguments: Str) -> HostCommand {
  (heading, after_bar) = arguments.cut('|')
  rest = after_bar else fail Refusal.bad_question
  (kind_word, after_kind) = split_word(heading)
  (seconds_word, after_seconds) = split_word(after_kind)
  (points_word, text) = split_word(after_seconds)

  seconds =
    Seconds.of(seconds_word.to_int() else fail Refusal.bad_seconds) else fail Refusal.bad_seconds
  points = Points.of(points_word.to_int() else fail Refusal.bad_points) else fail Refusal.bad_points
  if text.is_empty() { fail Refusal.bad_question }

  (kind, written) = match kind_word.lower_ascii() {
    "word" => (Kind.word, rest)
    "number" => (Kind.number, rest)
    "order" => parse_items(rest) else fail Refusal.bad_solution
    else => fail Refusal.bad_question
  }

  solution = solutions.read(kind, written) else fail Refusal.bad_solution
  :ask(Question { prompt: Prompt { kind, points, text }, solution }, seconds)
}

// Reads an ordering's items, and also returns the last field, which is its solution.
fn parse_items(text: Str) -> (Kind, Str)? {
  (listed, solution) = text.cut_last('|')
  items: List<Text> = solutions.fields_of(listed).map(field => "{field}")
  if not (2 <= items.size <= ordering.letters.size) or items.has("") { return none }
  (:order(items), try solution)
}

fn parse_ruling(arguments: Str, ruling: Ruling) -> HostCommand {
  (number_word, spelling) = split_word(arguments)
  :rule(parse_question_number(number_word), spelling, ruling)
}

fn parse_correction(arguments: Str) -> HostCommand {
  (number_word, solution) = split_word(arguments)
  :correct(parse_question_number(number_word), solution)
}

fn parse_question_number(word: Str) -> Int { word.to_int() else fail Refusal.no_such_question }

// A bar separates the texts in a line, so a name can't have one.
fn parse_name(text: Str) -> Name {
  if text.has('|') { fail Refusal.bad_name }
  Name.of(text) else fail Refusal.bad_name
}

fn split_verb(line: [u8]) -> (Text, Str) {
  text = line.utf8() else fail Refusal.bad_text

  // Other people are sent this text, and with a CR in it, it could pass for a line of the server's.
  if text.chars.any(char => char.is_unsafe_to_print()) { fail Refusal.bad_text }
  (verb, rest) = split_word(text)
  (verb.upper_ascii(), rest)
}

fn split_word(text: Str) -> (Str, Str) {
  (word, rest) = unicode.trim(text).cut(' ')
  (word, unicode.trim(rest else ""))
}
