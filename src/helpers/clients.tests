// Helpers that play the host and the phones against the real main.
import fake_net
import net
import server/scenarios { Checkpoint, checkpoint, kill, start, wait, write_bytes }
import ../main

pub const host_token = "a-token-for-these-tests"
pub const folder = "night"
const address = "127.0.0.1:8090"
pub const settings: List<Text> = ["--listen", address, "--data", folder, "HOST_TOKEN={host_token}"]

// Starts the server, and signs in the connection that's named "host".
pub fn with_server(scene: fn()) {
  scenarios.run(main.main, settings: settings, () => {
    expect send("host", "HOST {host_token}") == ["OK"]
    scene()
  })
}

pub fn start_on_new_folder() { start(["--listen", address, "--data", "another-night"]) }

// Kills the server, starts it on a new folder, and signs the host in.
pub fn begin_another_quiz() {
  kill()
  start_on_new_folder()
  run_as_host("HOST {host_token}")
}

// Sends a line on the named connection, which stays open, and returns the lines that have arrived.
pub fn send(connection: Str, line: Str) -> List<Text> {
  without_countdown(exchange(connection, "{line}\n"))
}

pub fn receive(connection: Str) -> List<Text> { without_countdown(exchange(connection, "")) }

fn without_countdown(lines: [Text]) -> List<Text> {
  lines.filter(line => not line.starts_with("TIME "))
}

pub fn starting_with(prefix: Str, lines: [Text]) -> List<Text> {
  lines.filter(line => line.starts_with(prefix))
}

// An error's explanation is left out.
pub fn exchange(connection: Str, bytes: [u8], timeout: Duration = 200ms) -> List<Text> {
  text = write_bytes(connection, bytes, timeout).bytes().utf8_lossy()
  text.lines()
    .map(line => if line.words().list() is ["ERR", reason, ..] { "ERR {reason}" } else { "{line}" })
}

// The library only limits a public address, and a scene's named connections are all local.
pub fn dial_from_venue() -> net.Conn {
  fake_net.at(fake_net.nth_address(1))
  net.connect("127.0.0.1", scenarios.port)
}

// Registers a team, and returns its code.
pub fn register(team: Str) -> Text {
  ["OK", line, ..] = send("host", "TEAM {team}") else panic("the team was refused")
  code = line.words().get(1) else panic("the team has no code")
  expect line == "TEAM {code} {team}"
  code
}

// Connects a phone that's named after its player, and reads what it's sent at first.
pub fn join(player: Str, code: Str) {
  expect send(player, "JOIN {code} {player}")[0].starts_with("OK ")
}

pub fn run_as_host(command: Str) { expect send("host", command).has("OK") }

// Reads whatever has been sent to these connections, so that a test sees only what comes next.
pub fn catch_up(connections: [Str]) {
  for connection in connections { _ = receive(connection) }
}

// Waits until that much time has passed since the checkpoint.
pub fn wait_until(since: Checkpoint, elapsed: Duration) {
  wait(elapsed - Duration.from_ms(checkpoint().at - since.at))
}

pub type Stop = kill | power_cut | sigterm

// Stops the server, and drops these connections, so that their names can be used again.
pub fn stop_server(how: Stop, connections: [Str]) {
  match how {
    :kill => kill()
    :power_cut => scenarios.power_loss()
    :sigterm => scenarios.send_sigterm()
  }

  for connection in connections { scenarios.close(connection) }
}

// Starts the server again, and returns what the host is sent on signing in.
pub fn carry_on() -> List<Text> {
  start([])
  exchange("host", "HOST {host_token}\n")
}
