// Handles one connection: signs it in, and then runs its commands and mirrors its View.
import net
import tasks
import server/auth_throttle
import server/config
import server/listener
import ./commands { Command }
import ./places { Place }
import ./quiz { Quiz, View, Viewer }
import ./refusal { Refusal, Reply }
import ./room
import ./runner
import ./updates
import ./teams { Name, TeamId }

const max_line_size = 4_096

// How long a phone that has lost its place has to take its last lines, before it's cut off.
const time_to_leave = 2s

pub const options: listener.Options = listener.Options {
  request_read_timeout: 60s,
  shutdown_timeout: 4s,
  files_per_connection: 0,
  memory_per_connection: 128 << 10,

  // A whole venue may share one address, so a limit on it would let one guest keep the rest out.
  behind_proxy: true,
}

type Caller = host | player(team: TeamId, name: Name)

fn Caller.viewer(self) -> Viewer {
  match self {
    :host => :host
    :player(team, _) => :team(team)
  }
}

fn Caller.command_in(self, line: [u8]) -> Command {
  match self {
    :host => commands.from_host(line)
    :player(team, name) => commands.from_player(team, name, line)
  }
}

spec fn Caller.is_shown(self, viewer: Viewer) -> Bool {
  if self is :player(team, _) { viewer is :team(own) and own == team } else { viewer is :host }
}

pub fn handle_connection(edit connection: listener.Connection, host_token: config.Tokens) {
  // A connection is served as whoever it signed in as.
  claim before serve(_, served, _) {
    any sign_in(_, _, _) returned signed_in { served == signed_in }
  }

  claim before Quiz.view(_, viewer) {
    any sign_in(_, _, _) returned signed_in { signed_in.is_shown(viewer) }
  }

  // A phone is only served once it has been given one of its own team's places.
  claim before serve(_, served, place) {
    if served is :player(team, name) {
      place is not none and places.reserve(team, name) returned some(_)
    }
  }

  claim never uses room.Room except [serve, room.view, room.team_with_code]

  connection.mark_idle()  // A shutdown doesn't wait for a connection that is between requests.
  first_line = connection.read_line(max_line_size)

  // A stranger gets one try, since it may be guessing, or speaking some other protocol.
  caller = sign_in(connection.socket, first_line, host_token) catch refusal {
    return connection.send(error_line(refusal))
  }

  // This is held until the connection ends, or a namesake takes it.
  place = place_for(caller) catch refusal { return connection.send(error_line(refusal)) }

  connection.send(greeting(caller.viewer()))
  connection.idle_timeout = forever  // A phone may only watch. TCP keepalive drops a dead one.
  own = place else return serve(edit connection, caller, place)
  tasks.cancel_when(
    () => serve(edit connection, caller, place),
    () => wait_to_cut_off(caller.viewer(), own),
  )
}

// A phone that has been replaced may not be reading, and then `serve` is stuck sending to it.
fn wait_to_cut_off(viewer: Viewer, place: Place) {
  if not place.wait_until_lost() { return }
  room.view_changed(viewer).wake_all()  // This is what `serve` waits on.
  _ = tasks.sleep(time_to_leave)
}

fn is_replaced(place: Place?) -> Bool { place is some(own) and own.is_lost() }

fn serve(edit connection: listener.Connection, caller: Caller, place: Place?) {
  // Only the host registers teams, asks, pauses, resumes, closes, rules and corrects.
  claim before runner.apply_for_host(_, _, _) { caller is :host }
  claim before Quiz.add_team(_, _, _) { caller is :host }
  claim before Quiz.ask(_, _, _, _) { caller is :host }
  claim before Quiz.pause(_, _, _) { caller is :host }
  claim before Quiz.resume(_, _, _) { caller is :host }
  claim before Quiz.close_early(_, _) { caller is :host }
  claim before Quiz.rule(_, _, _, _) { caller is :host }
  claim before Quiz.correct(_, _, _) { caller is :host }

  // A player writes only on their own team's sheet, and under their own name.
  claim before Quiz.set_draft(_, team, _, draft, _) { caller == :player(team, draft.author) }

  // A phone that has been replaced changes nothing more.
  claim before runner.run(_) { last is_replaced(_) returned false }

  // A connection gets only its own View, and reaches the quiz in no other way.
  claim before Quiz.view(_, asked) { caller.is_shown(asked) }
  claim before updates.write(_, _, asked, _) { caller.is_shown(asked) }
  claim never uses room.Room except [room.view, runner.run]

  viewer = caller.viewer()
  var shown = View.empty()
  while not is_replaced(place) {
    latest = room.view(viewer)
    updates.write(shown, latest, viewer, lines => connection.send(lines))
    shown = latest

    connection.mark_idle()
    line = connection.read_line_or(
      max_line_size,
      room.view_changed(viewer),
      () => room.view(viewer).differs_from(shown) or is_replaced(place),
    ) else continue
    connection.flush()  // The command may wait for the disk.

    // Nothing may wait between this check and the change, or a namesake could come between.
    if is_replaced(place) { break }
    lines = if caller is :host { [line] } else { [line] + take_arrived_lines(edit connection) }
    for reply in run_lines(caller, lines) { connection.send(reply.line()) }
  }

  connection.send("BYE replaced\n")
  connection.flush()
  connection.mark_idle()

  // After a return, the listener would wait up to 8 s for a phone that goes on sending.
  fail listener.EndReason.closed
}

fn sign_in(socket: net.Conn, line: [u8], host_token: config.Tokens) -> Caller {
  // It takes the host's token to be the host, and a team's code to be on that team.
  claim if succeeds {
    match result {
      :host => auth_throttle.verify_token_text(tokens: host_token) returned :valid(_)
      :player(team, _) => commands.parse_sign_in(line) is :player(code, _)
        and room.team_with_code(code) returned some(team)
    }
  }

  match commands.parse_sign_in(line) {
    :host(token) => {
      _ = admit(auth_throttle.verify_token_text(socket, token, host_token))
      :host
    }
    :player(code, name) => {
      source = auth_throttle.from_conn(socket).unless_long_token_text(code)
      :player(admit(auth_throttle.attempt(source, () => room.team_with_code(code))), name)
    }
  }
}

fn admit<T>(take outcome: auth_throttle.Outcome<T>) -> T {
  match take outcome {
    :valid(found) => found
    :invalid => fail Refusal.denied
    :try_later => fail Refusal.try_later
  }
}

// The host's devices need no place.
fn place_for(caller: Caller) -> Place? {
  :player(team, name) = caller else return none
  places.reserve(team, name) else fail Refusal.team_full
}

fn greeting(viewer: Viewer) -> Text {
  match viewer {
    :host => "OK\n"
    :team(team) => "OK {room.view(viewer).board.teams[team]}\n"
  }
}

// Takes the whole lines that have arrived, without waiting. They're limited to the size of one, so
// none is too long, and a flood can't hold up other phones.
fn take_arrived_lines(edit connection: listener.Connection) -> List<List<u8>> {
  arrived = connection.buffered().first_items(max_line_size)
  end = arrived.find_last('\n') else return []
  lines = arrived[..end].split('\n').map(line => copy (line.strip_suffix("\r") else line))
  connection.skip(end + 1)
  lines
}

fn run_lines(caller: Caller, lines: [List<u8>]) -> List<Reply> {
  // Each line is read as its caller's, and nothing but the runner decides its reply.
  claim any runner.run(given) returned replies {
    replies == result and given == lines.map(line => caller.command_in(line))
  }

  runner.run(lines.map(line => caller.command_in(line)))
}

fn error_line(refusal: Refusal) -> Text { Reply.refused(refusal).line() }

// The listener calls this whenever a connection ends, unless handle_connection returned normally.
pub fn send_goodbye(socket: net.Conn, reason: listener.EndReason) {
  match reason {
    :full => _ = Net.write(socket, "BYE full\n")
    :draining => _ = Net.write(socket, "BYE stopping\n")
    :idle => _ = Net.write(socket, "BYE too_slow\n")
    :too_long => _ = Net.write(socket, "BYE line_too_long\n")
    :stopped(_) | :closed | :aborted => {}
  }
}
