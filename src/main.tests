// These tests run the real main on a simulated network and clock, so a wait takes no time and a
// race can be repeated.
import tasks
import server/scenarios { checkpoint, close, send_sigterm, wait, write_bytes }
import ./cast { seat }
import ./clients {
  begin_another_quiz, carry_on, catch_up, exchange, host_token, join, receive, register,
  run_as_host, send, starting_with, stop_server, with_server,
}

with scenarios

test "the host registers teams under different names" {
  with_server(() => {
    expect register("Les Quizérables") != register("Owls")
    expect send("host", "team  LES QUIZÉRABLES ") == ["ERR name_taken"]
    expect send("host", "TEAM") == ["ERR bad_name"]
    expect send("host", "TEAM Owls\rOK") == ["ERR bad_text"]
    expect send("host", "DANCE") == ["ERR unknown_command"]
  })
}

test "a team can't be named with a team's code, even after a restart" {
  with_server(() => {
    (owls, foxes) = (register("Owls"), register("Foxes"))
    if each(false, true) {
      stop_server(:kill, ["host"])
      _ = carry_on()
    }

    join("Cy", foxes)
    for name in ["{owls} Owls", foxes.upper_ascii(), "The{owls}s"] {
      expect send("host", "TEAM {name}") == ["ERR bad_name"]
    }

    expect receive("Cy") == []
    expect write_bytes("host", "TEAM {owls}\n", 200ms).bytes().contains("code")
    run_as_host("TEAM abcdefghjkmnpqrs Owls")
  })
}

test "a failed sign-in closes the connection, and the lines after it aren't run" {
  with_server(() => {
    for (line, reason) in [
      ("HOST guess", "denied"),
      ("HOST", "denied"),
      ("JOIN guess Eve", "denied"),
      ("JOIN {host_token} Eve", "denied"),
      ("TEAM Owls", "sign_in_first"),
    ] {
      reply = write_bytes(line, "{line}\nTEAM Owls\n", 1s)
      expect reply.bytes().starts_with("ERR {reason} ") and reply.is_closed()
    }

    expect send("host", "TEAM Owls")[0] == "OK"
  })
}

test "a client has a minute to sign in" {
  with_server(() => {
    catch_up(["prompt", "tardy"])
    wait(58s)
    expect send("prompt", "HOST {host_token}") == ["OK"]
    wait(3s)
    expect receive("tardy") == ["BYE too_slow"]
  })
}

test "when several of the host's devices register a name at once, one gets it" {
  with_server(() => {
    for i in 0..3 { expect send("device-{i}", "HOST {host_token}") == ["OK"] }
    replies = simulate(only: [], () => tasks.map_index(3, i => send("device-{i}", "TEAM Owls")))
    expect replies.count(lines => lines.has("OK")) == 1
    expect replies.count(lines => lines.has("ERR name_taken")) == 2
  })
}

test "a code admits a player to one team, and the host can look it up again" {
  with_server(() => {
    (owls, foxes) = (register("Owls"), register("Foxes"))
    standings: List<Text> = ["STANDING 1 0 0 0 Owls", "STANDING 1 0 0 0 Foxes"]
    expect send("ann", "JOIN {owls} Ann") == ["OK Owls"] + standings
    expect send("cy", "join {foxes.upper_ascii()} Cy Young") == ["OK Foxes"] + standings
    expect send("nameless", "JOIN {owls}") == ["ERR bad_name"]
    expect send("eve", "HOST {owls}") == ["ERR denied"]
    expect send("ann", "TEAM Sock Puppets") == ["ERR unknown_command"]
    expect send("laptop", "HOST {host_token}")
      == ["OK", "TEAM {owls} Owls", "TEAM {foxes} Foxes"] + standings
  })
}

test "one clock counts a question down and closes it for everyone, even a latecomer" {
  with_server(() => {
    (owls, foxes) = (register("Owls"), register("Foxes"))
    join("Ann", owls)
    question = "QUESTION 1 word 2 Capital of Peru?"
    expect exchange("host", "ASK word 3 2 Capital of Peru? | Lima\n")
      == ["OK", question, "TIME 1 3", "ANSWERED 1 0"]

    wait(1s)
    expect exchange("Cy", "JOIN {foxes} Cy\n").last_items(2) == [question, "TIME 1 2"]
    wait(1.5s)
    expect exchange("Ann", "") == [question, "TIME 1 3", "TIME 1 2", "TIME 1 1"]
    wait(300ms)
    for connection in ["Ann", "Cy", "host"] { expect receive(connection)[0] == "CLOSED 1 Lima" }
  })
}

test "a question that's closed early doesn't leave its deadline to the next" {
  with_server(() => {
    run_as_host("ASK word 3 1 First? | one | uno")
    expect send("host", "ASK word 9 1 Second? | two") == ["ERR still_open"]
    expect send("host", "CLOSE 2") == ["ERR no_such_question"]
    expect send("host", "CLOSE 1") == ["OK", "CLOSED 1 one | uno"]

    run_as_host("ASK word 9 1 Second? | two")
    expect send("host", "CLOSE 1") == ["ERR closed"]
    wait(8s)
    expect receive("host") == []
    wait(1s)
    expect receive("host") == ["CLOSED 2 two"]
  })
}

test "a phone that only watches stays connected" {
  with_server(() => {
    join("Ann", register("Owls"))
    wait(1h)
    run_as_host("ASK word 30 1 Still there? | yes")
    expect receive("Ann") == ["QUESTION 1 word 1 Still there?"]
  })
}

test "a draft is mirrored to teammates, and a rival is sent nothing" {
  with_server(() => {
    cast = seat(["Ann", "Bo", "Cy"])
    cast.ask("word 30 1 Capital of Peru? | Lima")
    expect send("Ann", "DRAFT 1 Cusco") == ["OK", "DRAFT 1 Ann | Cusco"]
    expect receive("Bo") == ["DRAFT 1 Ann | Cusco"]
    expect receive("Cy") == []
    expect receive("host") == ["ANSWERED 1 1"]
    expect send("Ed", "JOIN {cast.codes["Owls"]} Ed").last() == "DRAFT 1 Ann | Cusco"

    expect send("Bo", "DRAFT 1") == ["OK", "DRAFT 1 Bo | "]
    expect receive("Ann") == ["DRAFT 1 Bo | "]
    expect receive("host") == ["ANSWERED 1 0"]
  })
}

test "a draft is only for the open question, and only from a player" {
  with_server(() => {
    cast = seat(["Ann", "Bo", "Cy"])
    expect send("Ann", "DRAFT 1 early") == ["ERR no_such_question"]
    expect send("Ann", "ASK word 30 1 Who wins? | Owls") == ["ERR unknown_command"]
    cast.ask("word 5 1 First? | one")
    expect send("Ann", "DRAFT 1 {"x".repeat(201)}") == ["ERR too_long"]
    expect send("Ann", "CLOSE 1") == ["ERR unknown_command"]
    expect send("host", "DRAFT 1 one") == ["ERR unknown_command"]

    wait(5s)
    cast.ask("word 30 1 Second? | two")
    expect send("Ann", "DRAFT 1 one") == ["ERR closed"]
    expect send("Ann", "DRAFT 2 {"x".repeat(5_000)}") == ["BYE line_too_long"]
  })
}

test "teammates who write at once end up seeing the same draft" {
  with_server(() => {
    cast = seat(["Ann", "Bo", "Cy"])
    cast.ask("word 30 1 Who? | nobody")
    seen = simulate(only: [], () => {
      tasks.map(["Ann", "Bo", "Cy"], player => send(player, "DRAFT 1 {player}") + receive(player))
    })

    expect seen.all(lines => lines.has("OK"))

    drafts = seen.map(lines => copy lines.last_where(line => line.starts_with("DRAFT")))
    expect drafts[0] == drafts[1]
    expect drafts[0] == "DRAFT 1 Ann | Ann" or drafts[0] == "DRAFT 1 Bo | Bo"
    expect seen[2] == ["OK", "DRAFT 1 Cy | Cy"]
  })
}

test "a phone that stops reading holds nobody up, and skips to the latest draft" {
  with_server(() => {
    cast = seat(["Ann", "Bo", "Cy"])
    cast.ask("word 300 1 Who? | nobody")
    padding = "x".repeat(190)

    // Only the last draft of a burst is mirrored, so these are sent singly. About 300 fill Bo's
    // socket, and the rest take less than the minute after which a stuck phone is dropped.
    for i in 0..700 { expect send("Ann", "DRAFT 1 {padding}{i}").has("OK") }

    seen = receive("Bo")
    expect seen.size < 700
    expect seen.last() == "DRAFT 1 Ann | {padding}699"
  })
}

test "a draft that races the closing is marked exactly if it was confirmed" {
  with_server(() => {
    cast = seat(["Ann", "Bo", "Cy"])
    cast.ask("word 30 1 Capital of Peru? | Lima")
    _ = send("Ann", "DRAFT 1 Cusco")
    (reply, _) = simulate(
      only: [],
      () => tasks.all(() => send("Ann", "DRAFT 1 Lima"), () => run_as_host("CLOSE 1")),
    )
    expect reply.has("OK") != reply.has("ERR closed")
    marked = if reply.has("OK") { "MARK 1 right Lima" } else { "MARK 1 wrong Cusco" }
    expect starting_with("MARK", receive("Bo")) == [marked]
  })
}

fn expect_standings(lines: List<Text>) {
  for connection in ["Ann", "Bo", "Cy", "host"] {
    expect starting_with("STANDING", receive(connection)) == lines
  }
}

test "closing sends everyone the standings that changed, with the leader first" {
  with_server(() => {
    cast = seat(["Ann", "Bo", "Cy"])
    cast.answer_until_deadline(1, "word 30 2 Capital of Peru? | Lima", ["Lima", "Lima"])
    expect_standings(["STANDING 1 2 0 1 Owls", "STANDING 1 2 0 1 Foxes"])
    cast.answer_until_deadline(2, "word 30 2 Capital of Mali? | Bamako", ["", "Bamaco"])
    expect_standings(["STANDING 1 5 1 2 Foxes", "STANDING 2 2 0 0 Owls"])
    cast.answer_until_deadline(3, "word 30 2 Capital of Fiji? | Suva", ["Apia", "Suva"])
    expect_standings(["STANDING 1 9 3 3 Foxes"])
  })
}

test "a late ruling mends a broken streak on every phone, and can be reversed" {
  with_server(() => {
    cast = seat(["Ann", "Bo", "Cy"])
    cast.answer_until_deadline(1, "word 30 2 Capital of Peru? | Lima", ["Lima", "Lima"])
    cast.answer_until_deadline(2, "word 30 2 Capital of Ukraine? | Kyiv", ["Kiev", "Kyiv"])
    cast.answer_until_deadline(3, "word 30 2 Capital of Fiji? | Suva", ["Suva", "Apia"])
    cast.ask("word 30 2 Capital of Mali? | Bamako")
    _ = send("judge", "HOST {host_token}")

    rescored: List<Text> = ["STANDING 1 9 3 3 Owls", "STANDING 2 5 1 0 Foxes"]
    expect send("judge", "ACCEPT 2 KIEV") == ["OK", "GROUP 2 accepted 1 Kiev"] + rescored
    expect receive("host") == ["GROUP 2 accepted 1 Kiev"] + rescored
    for owl in ["Ann", "Bo"] { expect receive(owl) == ["MARK 2 accepted Kiev"] + rescored }
    expect receive("Cy") == rescored

    expect send("judge", "ACCEPT 2 Kiev") == ["OK"]
    _ = send("judge", "REJECT 2 Kiev")
    expect_standings(["STANDING 1 5 1 0 Foxes", "STANDING 2 4 0 1 Owls"])
  })
}

test "a ruling has to name an answer that was given to a closed question" {
  with_server(() => {
    cast = seat(["Ann", "Bo", "Cy"])
    cast.answer_until_deadline(1, "word 30 2 Capital of Peru? | Lima", ["Cusco", ""])
    cast.ask("word 30 2 Capital of Mali? | Bamako")
    expect send("host", "ACCEPT 1 Quito") == ["ERR no_such_answer"]
    expect send("host", "ACCEPT 1") == ["ERR no_such_answer"]
    expect send("host", "ACCEPT 2 Timbuktu") == ["ERR still_open"]
    for number in [0, 3, Int.min_value()] {
      expect send("host", "ACCEPT {number} Cusco") == ["ERR no_such_question"]
    }

    expect send("Ann", "ACCEPT 1 Cusco") == ["ERR unknown_command"]
  })
}

test "a ruling on a number covers every way of writing it" {
  with_server(() => {
    cast = seat(["Ann", "Bo", "Cy"])
    cast.answer_until_deadline(1, "number 30 1 Height of Everest? | 8849 | 10", [
      "29,032", "29032.0",
    ])
    expect receive("host").last_items(2) == ["CLOSED 1 8849 | 10", "GROUP 1 wrong 2 29,032"]
    run_as_host("ACCEPT 1 29032")
    expect receive("Bo").has("MARK 1 accepted 29,032")
    expect receive("Cy").has("MARK 1 accepted 29032.0")
  })
}

test "an ordering's items are shown as the host listed them, and answered by letter" {
  with_server(() => {
    join("Ann", register("Owls"))
    run_as_host("ASK order 30 1 Nearest the sun first | Mars | Venus | Earth | BCA")
    expect receive("Ann") == [
      "QUESTION 1 order 1 Nearest the sun first",
      "ITEM 1 A Mars",
      "ITEM 1 B Venus",
      "ITEM 1 C Earth",
    ]
    _ = send("Ann", "DRAFT 1 b, c, a")
    wait(30s)
    expect receive("Ann") == ["CLOSED 1 BCA", "MARK 1 right b, c, a", "STANDING 1 1 0 1 Owls"]
  })
}

test "a shutdown says goodbye to an idle client, and doesn't wait for it" {
  with_server(() => {
    join("Ann", register("Owls"))
    since = checkpoint()
    send_sigterm()
    expect since.exit_codes() == [0]
    expect checkpoint().at - since.at < 1000
    for connection in ["host", "Ann"] { expect receive(connection) == ["BYE stopping"] }
  })
}

// Returns every line that the Foxes are sent while a question is open, as they probe it.
fn sent_to_foxes(question: Str, owls_answer: Str) -> List<Text> {
  (owls, foxes) = (register("Owls"), register("Foxes"))
  join("Ann", owls)
  join("Cy", foxes)
  run_as_host("ASK {question}")
  expect send("Ann", "DRAFT 1 {owls_answer}").has("OK")

  probes = ["DRAFT 1 Lima", "DRAFT 1 12", "DRAFT 1 BA", "DRAFT 1", "ACCEPT 1 Lima", "JOIN x Cy"]
  probes.flat_map(probe => send("Cy", probe)) + send("Di", "JOIN {foxes} Di")
}

test "a team is sent the same lines whatever the solution is, and whatever its rival writes" {
  (prompt, one, other) = each(
    ("word 30 1 Where?", "Lima", "Quito"),
    ("number 30 1 How many?", "12", "13"),
    ("order 30 1 Which came first? | hen | egg", "BA", "AB"),
  )
  with_server(() => {
    lines = sent_to_foxes("{prompt} | {one}", owls_answer: one)
    expect lines.has("DRAFT 1 Cy | Lima")

    for connection in ["host", "Ann", "Cy", "Di"] { close(connection) }
    begin_another_quiz()
    expect lines == sent_to_foxes("{prompt} | {other}", owls_answer: "")
  })
}

test "accents count in a team's name, and case doesn't" {
  with_server(() => {
    _ = seat(["Ann", "Bo", "Cy"])
    for name in ["Zoe", "Zoë"] { run_as_host("TEAM {name}") }
    expect send("host", "TEAM ZOË") == ["ERR name_taken"]
  })
}

test "a team's name or a player's has up to 100 bytes, and no bar" {
  with_server(() => {
    cast = seat(["Ann", "Bo", "Cy"])
    longest = "\u{e9}".repeat(50)
    run_as_host("TEAM {longest}")
    join(longest, cast.codes["Owls"])
    expect send("host", "TEAM {longest}s") == ["ERR bad_name"]
    for name in ["{longest}s", "Ann|Bo"] {
      expect send(name, "JOIN {cast.codes["Owls"]} {name}") == ["ERR bad_name"]
    }
  })
}

test "a player's name isn't checked for codes" {
  with_server(() => {
    (owls, foxes) = (register("Owls"), register("Foxes"))
    expect send("phone", "JOIN {owls} {foxes}")[0] == "OK Owls"
  })
}

test "a draft with a tab or a change of direction is refused, and the phone carries on" {
  with_server(() => {
    cast = seat(["Ann", "Bo", "Cy"])
    cast.ask("word 60 2 Where? | Oslo")
    expect send("Ann", "DRAFT 1 Oslo").has("OK")
    for char in ["\t", "\u{202e}"] {
      expect send("Ann", "DRAFT 1 Ber{char}gen") == ["ERR bad_text"]
    }

    run_as_host("CLOSE 1")
    expect starting_with("MARK", receive("Ann")) == ["MARK 1 right Oslo"]
  })
}

test "what follows a bar in a question is read as its solution" {
  with_server(() => {
    _ = seat(["Ann", "Bo", "Cy"])
    run_as_host("ASK word 60 1 What's |-3|? | 3")
    expect receive("Ann") == ["QUESTION 1 word 1 What's"]
    expect send("Ann", "DRAFT 1 -3").has("OK")
    run_as_host("CLOSE 1")
    expect receive("Ann").first_items(2) == ["CLOSED 1 -3 | ? | 3", "MARK 1 right -3"]
  })
}
