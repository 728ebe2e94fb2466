// Handles one connection: signs it in, and then runs its commands and mirrors its View.
import net
import tasks
import server/config
import server/listener
import ./callers { Caller }
import ./quiz { Quiz, View, Viewer }
import ./refusal { Reply }
import ./room
import ./runner
import ./updates

const max_line_size = 4_096

// How long a phone that has lost its place has to take its last lines, before it's cut off.
const time_to_leave = 2s

pub const options: listener.Options = listener.Options {
  request_read_timeout: 60s,
  shutdown_timeout: 4s,
  files_per_connection: 0,
  memory_per_connection: 128 << 10,

  // A whole venue may share one address, so a limit on it would let one guest keep the rest out.
  behind_proxy: true,
}

pub fn handle_connection(edit connection: listener.Connection, host_token: config.Tokens) {
  // A connection is served as whoever it signed in as, and so a phone only once it has a place.
  claim before serve(_, served) {
    any callers.sign_in(_, _, _) returned signed_in { identical(served, signed_in) }
  }

  claim before Quiz.view(_, viewer) {
    any callers.sign_in(_, _, _) returned signed_in { signed_in.is_shown(viewer) }
  }

  claim never uses room.Room except [serve, room.view, room.team_with_code]

  connection.mark_idle()  // A shutdown doesn't wait for a connection that is between requests.
  first_line = connection.read_line(max_line_size)

  // A stranger gets one try, since it may be guessing, or speaking some other protocol.
  caller = callers.sign_in(connection.socket, first_line, host_token) catch refusal {
    return connection.send(Reply.refused(refusal).line())
  }

  connection.send(greeting(caller.viewer()))
  connection.idle_timeout = forever  // A phone may only watch. TCP keepalive drops a dead one.
  tasks.cancel_when(
    () => {
      serve(edit connection, caller)
      hang_up_on_replaced(edit connection)
    },
    () => wait_to_cut_off(caller),
  )
}

fn greeting(viewer: Viewer) -> Text {
  match viewer {
    :host => "OK\n"
    :team(team) => "OK {room.view(viewer).board.teams[team]}\n"
  }
}

// ## Serving

// Returns only if the caller is replaced. However else the connection ends, this fails.
fn serve(edit connection: listener.Connection, caller: Caller) {
  // Only the host registers teams, asks, pauses, resumes, closes, rules and corrects.
  claim before runner.apply_for_host(_, _, _) { caller is :host }
  claim before Quiz.add_team(_, _, _) { caller is :host }
  claim before Quiz.ask(_, _, _, _) { caller is :host }
  claim before Quiz.pause(_, _, _) { caller is :host }
  claim before Quiz.resume(_, _, _) { caller is :host }
  claim before Quiz.close_early(_, _) { caller is :host }
  claim before Quiz.rule(_, _, _, _) { caller is :host }
  claim before Quiz.correct(_, _, _) { caller is :host }

  // A player writes only on their own team's sheet, and under their own name.
  claim before Quiz.set_draft(_, team, _, draft, _) {
    caller is :player(place) and place.team == team and place.name == draft.author
  }

  // A phone that has been replaced changes nothing more.
  claim before runner.run(_) { last Caller.is_replaced(_) returned false }

  // A connection gets only its own View, and reaches the quiz in no other way.
  claim before Quiz.view(_, asked) { caller.is_shown(asked) }
  claim before updates.write(_, _, asked, _) { caller.is_shown(asked) }
  claim never uses room.Room except [room.view, runner.run]

  var shown = View.empty()
  while not caller.is_replaced() {
    shown = mirror(edit connection, caller.viewer(), shown)
    lines = next_lines(edit connection, caller, shown) else continue

    // Nothing may wait between this check and the change, or a namesake could come between.
    if caller.is_replaced() { return }
    for reply in run_lines(caller, lines) { connection.send(reply.line()) }
  }
}

// Sends what has changed since the viewer was last shown the quiz, and returns what it now shows.
fn mirror(edit connection: listener.Connection, viewer: Viewer, shown: View) -> View {
  latest = room.view(viewer)
  updates.write(shown, latest, viewer, lines => connection.send(lines))
  latest
}

// Waits for the lines that are to be run as one change. Returns none if the caller's View changes
// first, or the caller is replaced.
fn next_lines(
  edit connection: listener.Connection,
  caller: Caller,
  shown: View,
) -> List<List<u8>>? {
  viewer = caller.viewer()
  connection.mark_idle()
  line = try connection.read_line_or(
    max_line_size,
    room.view_changed(viewer),
    () => room.view(viewer).differs_from(shown) or caller.is_replaced(),
  )
  connection.flush()  // The command may wait for the disk.

  // The host's lines run one at a time, so that the host is shown what each of them did.
  if caller is :host { [line] } else { [line] + take_arrived_lines(edit connection) }
}

// Takes the whole lines that have arrived, without waiting. They're limited to the size of one, so
// none is too long, and a flood can't hold up other phones.
fn take_arrived_lines(edit connection: listener.Connection) -> List<List<u8>> {
  arrived = connection.buffered().first_items(max_line_size)
  end = arrived.find_last('\n') else return []
  lines = arrived[..end].split('\n').map(line => copy (line.strip_suffix("\r") else line))
  connection.skip(end + 1)
  lines
}

fn run_lines(caller: Caller, lines: [List<u8>]) -> List<Reply> {
  // Each line is read as its caller's, and nothing but the runner decides its reply.
  claim any runner.run(given) returned replies {
    replies == result and given == lines.map(line => caller.command_in(line))
  }

  runner.run(lines.map(line => caller.command_in(line)))
}

// ## Ending

fn hang_up_on_replaced(edit connection: listener.Connection) {
  connection.send("BYE replaced\n")
  connection.flush()
  connection.mark_idle()

  // After a return, the listener would wait up to 8 s for a phone that goes on sending.
  fail listener.EndReason.closed
}

// Returns once a phone that has been replaced has had its time to leave. It may not be reading, and
// then its task is stuck sending to it.
fn wait_to_cut_off(caller: Caller) {
  if not caller.wait_until_replaced() { return }
  room.view_changed(caller.viewer()).wake_all()  // This is what `next_lines` waits on.
  _ = tasks.sleep(time_to_leave)
}

// The listener calls this whenever a connection ends, unless handle_connection returned normally.
pub fn send_goodbye(socket: net.Conn, reason: listener.EndReason) {
  match reason {
    :full => _ = Net.write(socket, "BYE full\n")
    :draining => _ = Net.write(socket, "BYE stopping\n")
    :idle => _ = Net.write(socket, "BYE too_slow\n")
    :too_long => _ = Net.write(socket, "BYE line_too_long\n")
    :stopped(_) | :closed | :aborted => {}
  }
}
