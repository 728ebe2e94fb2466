// These tests run the real main on a simulated network and clock, so a wait takes no time and a
// race can be repeated.
import tasks
import server/scenarios { checkpoint, send_sigterm, write_bytes }

with scenarios

const host_token = "a-token-for-these-tests"

// Starts the server, and signs in the connection that's named "host".
fn with_server(scene: fn()) {
  scenarios.run(main, settings: ["--listen", "127.0.0.1:8090", "HOST_TOKEN={host_token}"], () => {
    expect send("host", "HOST {host_token}") == ["OK"]
    scene()
  })
}

// Sends a line on the named connection, which stays open, and returns the lines that have arrived.
fn send(connection: Str, line: Str) -> List<Text> { exchange(connection, "{line}\n") }

fn receive(connection: Str) -> List<Text> { exchange(connection, "") }

// An error's explanation is left out.
fn exchange(connection: Str, bytes: [u8]) -> List<Text> {
  text = write_bytes(connection, bytes, 200ms).bytes().utf8_lossy()
  text.lines()
    .map(line => if line.words().list() is ["ERR", reason, ..] { "ERR {reason}" } else { "{line}" })
}

// Registers a team, and returns its code.
fn register(team: Str) -> Text {
  ["OK", line, ..] = send("host", "TEAM {team}") else panic("the team was refused")
  code = line.words().get(1) else panic("the team has no code")
  expect line == "TEAM {code} {team}"
  code
}

test "the host registers teams under different names" {
  with_server(() => {
    expect register("Les Quizérables") != register("Owls")
    expect send("host", "team  LES QUIZÉRABLES ") == ["ERR name_taken"]
    expect send("host", "TEAM") == ["ERR bad_name"]
    expect send("host", "TEAM Owls\rOK") == ["ERR bad_text"]
    expect send("host", "DANCE") == ["ERR unknown_command"]
  })
}

test "a failed sign-in closes the connection, and the lines after it aren't run" {
  with_server(() => {
    for (line, reason) in [
      ("HOST guess", "denied"),
      ("HOST", "denied"),
      ("JOIN guess Eve", "denied"),
      ("JOIN {host_token} Eve", "denied"),
      ("TEAM Owls", "sign_in_first"),
    ] {
      reply = write_bytes(line, "{line}\nTEAM Owls\n", 1s)
      expect reply.bytes().starts_with("ERR {reason} ") and reply.is_closed()
    }

    expect send("host", "TEAM Owls")[0] == "OK"
  })
}

test "when several of the host's devices register a name at once, one gets it" {
  with_server(() => {
    for i in 0..3 { expect send("device-{i}", "HOST {host_token}") == ["OK"] }
    replies = simulate(only: [], () => tasks.map_index(3, i => send("device-{i}", "TEAM Owls")))
    expect replies.count(lines => lines.has("OK")) == 1
    expect replies.count(lines => lines.has("ERR name_taken")) == 2
  })
}

test "a code admits a player to one team, and the host can look it up again" {
  with_server(() => {
    (owls, foxes) = (register("Owls"), register("Foxes"))
    expect send("ann", "JOIN {owls} Ann") == ["OK Owls"]
    expect send("cy", "join {foxes.upper_ascii()} Cy Young") == ["OK Foxes"]
    expect send("nameless", "JOIN {owls}") == ["ERR bad_name"]
    expect send("eve", "HOST {owls}") == ["ERR denied"]
    expect send("ann", "TEAM Sock Puppets") == ["ERR unknown_command"]
    expect send("laptop", "HOST {host_token}") == ["OK", "TEAM {owls} Owls", "TEAM {foxes} Foxes"]
  })
}

test "a shutdown says goodbye to an idle client, and doesn't wait for it" {
  with_server(() => {
    since = checkpoint()
    send_sigterm()
    expect since.exit_codes() == [0]
    expect checkpoint().at - since.at < 1000
    expect receive("host") == ["BYE stopping"]
  })
}
