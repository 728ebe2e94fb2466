// Parses the lines that clients send.
import unicode
import ./board { Name }
import ./refusal { Refusal }

pub type SignIn = host(token: Text) | player(code: Text, name: Name)
pub type HostCommand = add_team(Name)

pub fn parse_sign_in(line: [u8]) -> SignIn {
  (verb, rest) = split_verb(line)
  match verb {
    "HOST" => :host(rest)
    "JOIN" => {
      (code, name) = split_word(rest)
      :player(code.lower_ascii(), parse_name(name))
    }
    else => fail Refusal.sign_in_first
  }
}

pub fn parse_host_command(line: [u8]) -> HostCommand {
  (verb, rest) = split_verb(line)
  match verb {
    "TEAM" => :add_team(parse_name(rest))
    else => fail Refusal.unknown_command
  }
}

// A bar separates the texts in a line, so a name can't have one.
fn parse_name(text: Str) -> Name {
  if text.has('|') { fail Refusal.bad_name }
  Name.of(text) else fail Refusal.bad_name
}

fn split_verb(line: [u8]) -> (Text, Str) {
  text = line.utf8() else fail Refusal.bad_text

  // Other people are sent this text, and with a CR in it, it could pass for a line of the server's.
  if text.chars.any(char => char.is_unsafe_to_print()) { fail Refusal.bad_text }
  (verb, rest) = split_word(text)
  (verb.upper_ascii(), rest)
}

fn split_word(text: Str) -> (Str, Str) {
  (word, rest) = unicode.trim(text).cut(' ')
  (word, unicode.trim(rest else ""))
}
