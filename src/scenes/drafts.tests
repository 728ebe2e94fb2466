// Writing on a team's sheet. bursts.tests has the drafts that a phone sends in one write.
import tasks
import server/scenarios { wait }
import ../helpers/cast { seat }
import ../helpers/clients { receive, run_as_host, send, starting_with, with_server }

with scenarios

test "a draft is mirrored to teammates, and a rival is sent nothing" {
  with_server(() => {
    cast = seat(["Ann", "Bo", "Cy"])
    cast.ask("word 30 1 Capital of Peru? | Lima")
    expect send("Ann", "DRAFT 1 Cusco") == ["OK", "DRAFT 1 Ann | Cusco"]
    expect receive("Bo") == ["DRAFT 1 Ann | Cusco"]
    expect receive("Cy") == []
    expect receive("host") == ["ANSWERED 1 1"]
    expect send("Ed", "JOIN {cast.codes["Owls"]} Ed").last() == "DRAFT 1 Ann | Cusco"

    expect send("Bo", "DRAFT 1") == ["OK", "DRAFT 1 Bo | "]
    expect receive("Ann") == ["DRAFT 1 Bo | "]
    expect receive("host") == ["ANSWERED 1 0"]
  })
}

test "a draft is only for the open question, and only from a player" {
  with_server(() => {
    cast = seat(["Ann", "Bo", "Cy"])
    expect send("Ann", "DRAFT 1 early") == ["ERR no_such_question"]
    expect send("Ann", "ASK word 30 1 Who wins? | Owls") == ["ERR unknown_command"]
    cast.ask("word 5 1 First? | one")
    expect send("Ann", "DRAFT 1 {"x".repeat(201)}") == ["ERR too_long"]
    expect send("Ann", "CLOSE 1") == ["ERR unknown_command"]
    expect send("host", "DRAFT 1 one") == ["ERR unknown_command"]

    wait(5s)
    cast.ask("word 30 1 Second? | two")
    expect send("Ann", "DRAFT 1 one") == ["ERR closed"]
    expect send("Ann", "DRAFT 2 {"x".repeat(5_000)}") == ["BYE line_too_long"]
  })
}

test "a draft with a tab or a change of direction is refused, and the phone carries on" {
  with_server(() => {
    cast = seat(["Ann", "Bo", "Cy"])
    cast.ask("word 60 2 Where? | Oslo")
    expect send("Ann", "DRAFT 1 Oslo").has("OK")
    for char in ["\t", "\u{202e}"] {
      expect send("Ann", "DRAFT 1 Ber{char}gen") == ["ERR bad_text"]
    }

    run_as_host("CLOSE 1")
    expect starting_with("MARK", receive("Ann")) == ["MARK 1 right Oslo"]
  })
}

test "teammates who write at once end up seeing the same draft" {
  with_server(() => {
    cast = seat(["Ann", "Bo", "Cy"])
    cast.ask("word 30 1 Who? | nobody")
    seen = simulate(only: [], () => {
      tasks.map(["Ann", "Bo", "Cy"], player => send(player, "DRAFT 1 {player}") + receive(player))
    })

    expect seen.all(lines => lines.has("OK"))

    drafts = seen.map(lines => copy lines.last_where(line => line.starts_with("DRAFT")))
    expect drafts[0] == drafts[1]
    expect drafts[0] == "DRAFT 1 Ann | Ann" or drafts[0] == "DRAFT 1 Bo | Bo"
    expect seen[2] == ["OK", "DRAFT 1 Cy | Cy"]
  })
}

test "a draft that races the closing is marked exactly if it was confirmed" {
  with_server(() => {
    cast = seat(["Ann", "Bo", "Cy"])
    cast.ask("word 30 1 Capital of Peru? | Lima")
    _ = send("Ann", "DRAFT 1 Cusco")
    (reply, _) = simulate(
      only: [],
      () => tasks.all(() => send("Ann", "DRAFT 1 Lima"), () => run_as_host("CLOSE 1")),
    )
    expect reply.has("OK") != reply.has("ERR closed")
    marked = if reply.has("OK") { "MARK 1 right Lima" } else { "MARK 1 wrong Cusco" }
    expect starting_with("MARK", receive("Bo")) == [marked]
  })
}
