// Handles one connection: signs it in, and then runs its commands.
import net
import server/auth_throttle
import server/config
import server/listener
import ./commands
import ./refusal { Refusal }
import ./room

const max_line_size = 4_096

pub const options: listener.Options = listener.Options {
  request_read_timeout: 60s,
  shutdown_timeout: 4s,
  files_per_connection: 0,
}

pub fn handle_connection(edit connection: listener.Connection, host_token: config.Tokens) {
  connection.mark_idle()  // A shutdown doesn't wait for a connection that is between requests.
  first_line = connection.read_line(max_line_size)

  // A stranger gets one try, since it may be guessing, or speaking some other protocol.
  sign_in(connection.socket, first_line, host_token) catch refusal {
    return connection.send(error_line(refusal))
  }

  connection.send("OK\n")
  loop {
    connection.mark_idle()
    line = connection.read_line(max_line_size)
    connection.send(respond(line))
  }
}

fn sign_in(socket: net.Conn, line: [u8], host_token: config.Tokens) {
  match commands.parse_sign_in(line) {
    :host(token) => _ = admit(auth_throttle.verify_token_text(socket, token, host_token))
  }
}

fn admit<T>(take outcome: auth_throttle.Outcome<T>) -> T {
  match take outcome {
    :valid(found) => found
    :invalid => fail Refusal.denied
    :try_later => fail Refusal.try_later
  }
}

fn respond(line: [u8]) -> Text {
  room.run_for_host(commands.parse_host_command(line)) catch refusal { return error_line(refusal) }
  "OK\n"
}

fn error_line(refusal: Refusal) -> Text { "ERR {refusal.name} {refusal.explanation}\n" }

// The listener calls this whenever a connection ends, unless handle_connection returned normally.
pub fn send_goodbye(socket: net.Conn, reason: listener.EndReason) {
  match reason {
    :full => _ = Net.write(socket, "BYE full\n")
    :draining => _ = Net.write(socket, "BYE stopping\n")
    :idle => _ = Net.write(socket, "BYE too_slow\n")
    :too_long => _ = Net.write(socket, "BYE line_too_long\n")
    :stopped(_) | :closed | :aborted => {}
  }
}
