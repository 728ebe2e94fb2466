// Registering teams, and the names that teams and players may have.
import tasks
import server/scenarios { write_bytes }
import ../helpers/cast { seat }
import ../helpers/clients {
  carry_on, host_token, join, receive, register, run_as_host, send, stop_server, with_server,
}

with scenarios

test "the host registers teams under different names" {
  with_server(() => {
    expect register("Les Quizérables") != register("Owls")
    expect send("host", "team  LES QUIZÉRABLES ") == ["ERR name_taken"]
    expect send("host", "TEAM") == ["ERR bad_name"]
    expect send("host", "TEAM Owls\rOK") == ["ERR bad_text"]
    expect send("host", "DANCE") == ["ERR unknown_command"]
  })
}

test "when several of the host's devices register a name at once, one gets it" {
  with_server(() => {
    for i in 0..3 { expect send("device-{i}", "HOST {host_token}") == ["OK"] }
    replies = simulate(only: [], () => tasks.map_index(3, i => send("device-{i}", "TEAM Owls")))
    expect replies.count(lines => lines.has("OK")) == 1
    expect replies.count(lines => lines.has("ERR name_taken")) == 2
  })
}

test "accents count in a team's name, and case doesn't" {
  with_server(() => {
    _ = seat(["Ann", "Bo", "Cy"])
    for name in ["Zoe", "Zoë"] { run_as_host("TEAM {name}") }
    expect send("host", "TEAM ZOË") == ["ERR name_taken"]
  })
}

test "a team's name or a player's has up to 100 bytes, and no bar" {
  with_server(() => {
    cast = seat(["Ann", "Bo", "Cy"])
    longest = "\u{e9}".repeat(50)
    run_as_host("TEAM {longest}")
    join(longest, cast.codes["Owls"])
    expect send("host", "TEAM {longest}s") == ["ERR bad_name"]
    for name in ["{longest}s", "Ann|Bo"] {
      expect send(name, "JOIN {cast.codes["Owls"]} {name}") == ["ERR bad_name"]
    }
  })
}

test "a team can't be named with a team's code, even after a restart" {
  with_server(() => {
    (owls, foxes) = (register("Owls"), register("Foxes"))
    if each(false, true) {
      stop_server(:kill, ["host"])
      _ = carry_on()
    }

    join("Cy", foxes)
    for name in ["{owls} Owls", foxes.upper_ascii(), "The{owls}s"] {
      expect send("host", "TEAM {name}") == ["ERR bad_name"]
    }

    expect receive("Cy") == []
    expect write_bytes("host", "TEAM {owls}\n", 200ms).bytes().contains("code")
    run_as_host("TEAM abcdefghjkmnpqrs Owls")
  })
}

test "a player's name isn't checked for codes" {
  with_server(() => {
    (owls, foxes) = (register("Owls"), register("Foxes"))
    expect send("phone", "JOIN {owls} {foxes}")[0] == "OK Owls"
  })
}
