// What a client is told of its command. A parser or the quiz fails with a Refusal, and the client
// is sent it in a Reply.

// A refused command changes nothing, except that one which wasn't saved may have happened whole.
pub table Refusal    | explanation: Str {
  sign_in_first      | "begin with JOIN code name, or HOST token"
  denied             | "that token or code is wrong"
  try_later          | "too many wrong tries have come from your address"
  team_full          | "your team already has 20 phones signed in"
  bad_text           | "a line has to be UTF-8, with no control characters"
  unknown_command    | "that isn't one of your commands"
  bad_name           | "a name has 1 to 100 bytes and no bar, and a team's name can't contain a team's code"
  name_taken         | "another team has that name"
  too_many_teams     | "the room is full"
  bad_question       | "write ASK kind seconds points question | solution"
  bad_seconds        | "a question stays open for 1 to 86400 seconds"
  bad_points         | "a question is worth 1 to 1000 points"
  bad_solution       | "the solution doesn't suit that kind of question"
  too_many_questions | "the quiz is full"
  no_such_question   | "give the number of a question that has been asked"
  still_open         | "the open question has to close first"
  closed             | "that question has closed"
  paused             | "the host has paused that question"
  too_long           | "an answer has at most 200 bytes"
  no_such_answer     | "no team gave that answer"
  not_saved          | "the server couldn't save that, so try again"
}

pub type Reply = ok | refused(Refusal)

pub fn Reply.line(self) -> Text {
  match self {
    :ok => "OK\n"
    :refused(why) => "ERR {why.name} {why.explanation}\n"
  }
}
