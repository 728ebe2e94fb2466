// Who is on a connection, and how they sign in.
import net
import tasks
import server/auth_throttle
import server/config
import ./commands { Command }
import ./places { Place }
import ./quiz { Viewer }
import ./refusal { Refusal }
import ./room

// A player holds a place until the connection ends, or a namesake takes it. The host needs none.
pub type Caller = host | player(Place)

pub fn sign_in(socket: net.Conn, line: [u8], host_token: config.Tokens) -> Caller {
  // It takes the host's token to be the host. It takes a team's code, and one of that team's
  // places, to be on that team.
  claim if succeeds {
    match result {
      :host => auth_throttle.verify_token_text(tokens: host_token) returned :valid(_)
      :player(place) => commands.parse_sign_in(line) is :player(code, name)
        and name == place.name
        and room.team_with_code(code) returned some(place.team)
        and places.reserve(place.team, name) returned some(_)
    }
  }

  match commands.parse_sign_in(line) {
    :host(token) => {
      _ = admit(auth_throttle.verify_token_text(socket, token, host_token))
      :host
    }
    :player(code, name) => {
      source = auth_throttle.from_conn(socket).unless_long_token_text(code)
      team = admit(auth_throttle.attempt(source, () => room.team_with_code(code)))
      :player(places.reserve(team, name) else fail Refusal.team_full)
    }
  }
}

fn admit<T>(take outcome: auth_throttle.Outcome<T>) -> T {
  match take outcome {
    :valid(found) => found
    :invalid => fail Refusal.denied
    :try_later => fail Refusal.try_later
  }
}

pub fn Caller.viewer(self) -> Viewer {
  match self {
    :host => :host
    :player(place) => :team(place.team)
  }
}

pub spec fn Caller.is_shown(self, viewer: Viewer) -> Bool {
  if self is :player(place) { viewer is :team(own) and own == place.team } else { viewer is :host }
}

pub fn Caller.command_in(self, line: [u8]) -> Command {
  match self {
    :host => commands.from_host(line)
    :player(place) => commands.from_player(place.team, place.name, line)
  }
}

pub fn Caller.is_replaced(self) -> Bool { self is :player(place) and place.is_lost() }

// Returns false if its task is canceled first, which is all that can happen to the host.
pub fn Caller.wait_until_replaced(self) -> Bool {
  if self is :player(place) { return place.wait_until_lost() }
  _ = tasks.sleep(forever)
  false
}
