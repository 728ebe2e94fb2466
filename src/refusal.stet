// Why a command is refused. A refused command changes nothing.
pub table Refusal | explanation: Str {
  sign_in_first   | "begin with JOIN code name, or HOST token"
  denied          | "that token or code is wrong"
  try_later       | "too many wrong tries have come from your address"
  bad_text        | "a line has to be UTF-8, with no control characters"
  unknown_command | "that isn't one of your commands"
  bad_name        | "a name has 1 to 100 bytes, and no bar"
  name_taken      | "another team has that name"
  too_many_teams  | "the room is full"
}
