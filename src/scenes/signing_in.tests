// Who gets in with the host's token or a team's code. places.tests has the limit on a team's
// phones.
import net
import server/listener
import server/scenarios { wait, write_bytes }
import ../helpers/clients {
  catch_up, dial_from_venue, host_token, join, receive, register, run_as_host, send, with_server,
}
import ../main
import ../talk

with scenarios

test "a code admits a player to one team, and the host can look it up again" {
  with_server(() => {
    (owls, foxes) = (register("Owls"), register("Foxes"))
    standings: List<Text> = ["STANDING 1 0 0 0 Owls", "STANDING 1 0 0 0 Foxes"]
    expect send("ann", "JOIN {owls} Ann") == ["OK Owls"] + standings
    expect send("cy", "join {foxes.upper_ascii()} Cy Young") == ["OK Foxes"] + standings
    expect send("nameless", "JOIN {owls}") == ["ERR bad_name"]
    expect send("eve", "HOST {owls}") == ["ERR denied"]
    expect send("ann", "TEAM Sock Puppets") == ["ERR unknown_command"]
    expect send("laptop", "HOST {host_token}")
      == ["OK", "TEAM {owls} Owls", "TEAM {foxes} Foxes"] + standings
  })
}

test "a failed sign-in closes the connection, and the lines after it aren't run" {
  with_server(() => {
    for (line, reason) in [
      ("HOST guess", "denied"),
      ("HOST", "denied"),
      ("JOIN guess Eve", "denied"),
      ("JOIN {host_token} Eve", "denied"),
      ("TEAM Owls", "sign_in_first"),
    ] {
      reply = write_bytes(line, "{line}\nTEAM Owls\n", 1s)
      expect reply.bytes().starts_with("ERR {reason} ") and reply.is_closed()
    }

    expect send("host", "TEAM Owls")[0] == "OK"
  })
}

test "a client has a minute to sign in" {
  with_server(() => {
    catch_up(["prompt", "tardy"])
    wait(58s)
    expect send("prompt", "HOST {host_token}") == ["OK"]
    wait(3s)
    expect receive("tardy") == ["BYE too_slow"]
  })
}

// Returns the first two words of the reply, and hangs up.
fn sign_in_from_venue(line: Str) -> Text {
  connection = dial_from_venue()
  connection.add("{line}\n")
  reply = connection.next() else panic("there was no reply")
  reply.utf8_lossy().lines()[0].words().list().first_items(2).join(" ")
}

test "a right code gets in straight after forty wrong ones from its address" {
  with_server(() => {
    owls = register("Owls")
    for i in 0..40 {
      // After thirty short guesses, the address is out of tries.
      guess = if i < 35 { "guess{i}" } else { "a".repeat(16) }
      expected = if 30 <= i < 35 { "ERR try_later" } else { "ERR denied" }
      expect sign_in_from_venue("JOIN {guess} Eve") == expected
      expect sign_in_from_venue("JOIN {owls.upper_ascii()} Ann") == "OK Owls"
    }

    expect sign_in_from_venue("HOST {host_token}") == "OK"
  })
}

test "being turned away from a full team isn't a wrong try" {
  with_server(() => {
    owls = register("Owls")
    for i in 0..20 { join("owl-{i}", owls) }
    for _ in 0..40 {
      expect sign_in_from_venue("JOIN {owls} Eve") == "ERR team_full"
    }

    expect sign_in_from_venue("JOIN guess Eve") == "ERR denied"
  })
}

// This is main with only 64 connections, where a scene would allow it tens of thousands.
fn small_server() -> u8 {
  main.run(listener.Options { ..talk.options, max_connections: 64 }) catch _ { return 1 }
  0
}

test "a right code gets in, however many connections from its address never sign in" {
  unfinished_line = each("", "JOIN")
  scenarios.run(small_server, settings: clients.settings, () => {
    run_as_host("HOST {host_token}")
    owls = register("Owls")
    var loiterers = List<net.Conn>()
    for count in 1..=80 {
      loiterer = dial_from_venue()
      loiterer.add(unfinished_line)
      loiterers.push(loiterer)
      expect (count, sign_in_from_venue("JOIN {owls} Ann")) == (count, "OK Owls")
    }
  })
}
