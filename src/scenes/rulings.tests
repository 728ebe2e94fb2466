// Rulings, and the standings that a closing or a ruling changes. groups.tests has what one covers.
import server/scenarios
import ../helpers/cast { seat }
import ../helpers/clients { host_token, receive, run_as_host, send, starting_with, with_server }

with scenarios

fn expect_standings(lines: List<Text>) {
  for connection in ["Ann", "Bo", "Cy", "host"] {
    expect starting_with("STANDING", receive(connection)) == lines
  }
}

test "closing sends everyone the standings that changed, with the leader first" {
  with_server(() => {
    cast = seat(["Ann", "Bo", "Cy"])
    cast.answer_until_deadline(1, "word 30 2 Capital of Peru? | Lima", ["Lima", "Lima"])
    expect_standings(["STANDING 1 2 0 1 Owls", "STANDING 1 2 0 1 Foxes"])
    cast.answer_until_deadline(2, "word 30 2 Capital of Mali? | Bamako", ["", "Bamaco"])
    expect_standings(["STANDING 1 5 1 2 Foxes", "STANDING 2 2 0 0 Owls"])
    cast.answer_until_deadline(3, "word 30 2 Capital of Fiji? | Suva", ["Apia", "Suva"])
    expect_standings(["STANDING 1 9 3 3 Foxes"])
  })
}

test "a late ruling mends a broken streak on every phone, and can be reversed" {
  with_server(() => {
    cast = seat(["Ann", "Bo", "Cy"])
    cast.answer_until_deadline(1, "word 30 2 Capital of Peru? | Lima", ["Lima", "Lima"])
    cast.answer_until_deadline(2, "word 30 2 Capital of Ukraine? | Kyiv", ["Kiev", "Kyiv"])
    cast.answer_until_deadline(3, "word 30 2 Capital of Fiji? | Suva", ["Suva", "Apia"])
    cast.ask("word 30 2 Capital of Mali? | Bamako")
    _ = send("judge", "HOST {host_token}")

    rescored: List<Text> = ["STANDING 1 9 3 3 Owls", "STANDING 2 5 1 0 Foxes"]
    expect send("judge", "ACCEPT 2 KIEV") == ["OK", "GROUP 2 accepted 1 Kiev"] + rescored
    expect receive("host") == ["GROUP 2 accepted 1 Kiev"] + rescored
    for owl in ["Ann", "Bo"] { expect receive(owl) == ["MARK 2 accepted Kiev"] + rescored }
    expect receive("Cy") == rescored

    expect send("judge", "ACCEPT 2 Kiev") == ["OK"]
    _ = send("judge", "REJECT 2 Kiev")
    expect_standings(["STANDING 1 5 1 0 Foxes", "STANDING 2 4 0 1 Owls"])
  })
}

test "a ruling has to name an answer that was given to a closed question" {
  with_server(() => {
    cast = seat(["Ann", "Bo", "Cy"])
    cast.answer_until_deadline(1, "word 30 2 Capital of Peru? | Lima", ["Cusco", ""])
    cast.ask("word 30 2 Capital of Mali? | Bamako")
    expect send("host", "ACCEPT 1 Quito") == ["ERR no_such_answer"]
    expect send("host", "ACCEPT 1") == ["ERR no_such_answer"]
    expect send("host", "ACCEPT 2 Timbuktu") == ["ERR still_open"]
    for number in [0, 3, Int.min_value()] {
      expect send("host", "ACCEPT {number} Cusco") == ["ERR no_such_question"]
    }

    expect send("Ann", "ACCEPT 1 Cusco") == ["ERR unknown_command"]
  })
}

test "a ruling on a number covers every way of writing it" {
  with_server(() => {
    cast = seat(["Ann", "Bo", "Cy"])
    cast.answer_until_deadline(1, "number 30 1 Height of Everest? | 8849 | 10", [
      "29,032", "29032.0",
    ])
    expect receive("host").last_items(2) == ["CLOSED 1 8849 | 10", "GROUP 1 wrong 2 29,032"]
    run_as_host("ACCEPT 1 29032")
    expect receive("Bo").has("MARK 1 accepted 29,032")
    expect receive("Cy").has("MARK 1 accepted 29032.0")
  })
}
