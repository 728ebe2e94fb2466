// Correcting a solution.
import tasks
import server/scenarios { checkpoint, set_disk_fault }
import ../helpers/cast { seat }
import ../helpers/clients {
  Stop, carry_on, catch_up, host_token, join, receive, register, run_as_host, send, starting_with,
  stop_server, wait_until, with_server,
}
import ../helpers/screens { Screen, show, shown_lines }

with scenarios

const phones: List<Text> = ["Ann", "Cy", "Di"]

fn expect_on_every_phone(lines: List<Text>) {
  for phone in phones { expect receive(phone) == lines }
}

test "a corrected word is shown to everyone, and its answers are marked afresh" {
  with_server(() => {
    cast = seat(phones)
    cast.answer_and_close(1, "word 60 2 Capital of Australia? | Sydney", [
      "Canberra", "Sydney", "Canbera",
    ])
    closed = "CLOSED 1 Canberra"
    groups: List<Text> = [
      "GROUP 1 right 1 Canberra",
      "GROUP 1 wrong 1 Sydney",
      "GROUP 1 typo 1 Canbera",
    ]
    standings: List<Text> = [
      "STANDING 1 2 0 1 Owls",
      "STANDING 1 2 0 1 Bats",
      "STANDING 3 0 0 0 Foxes",
    ]
    expect send("host", "CORRECT 1 Canberra") == ["OK", closed] + groups + standings
    expect receive("Ann") == [closed, "MARK 1 right Canberra"] + standings
    expect receive("Cy") == [closed, "MARK 1 wrong Sydney"] + standings
    expect receive("Di") == [closed, "MARK 1 typo Canbera"] + standings

    expect send("host", "CORRECT 1 Canberra") == ["OK"]
    expect_on_every_phone([])
  })
}

test "an old correction mends and breaks streaks, and leaves the running question alone" {
  with_server(() => {
    cast = seat(phones)
    cast.answer_and_close(1, "word 60 2 Capital of Peru? | Lima", ["Lima", "Lima"])
    cast.answer_and_close(2, "word 60 2 Capital of Australia? | Sydney", ["Canberra", "Sydney"])
    cast.answer_and_close(3, "word 60 2 Capital of Norway? | Oslo", ["Oslo", "Oslo"])
    asked = checkpoint()
    run_as_host("ASK word 60 2 Capital of Fiji? | Suva")
    expect send("Ann", "DRAFT 4 Suva").has("OK")

    wait_until(asked, 20.5s)
    standings: List<Text> = ["STANDING 1 9 3 3 Owls", "STANDING 2 4 0 1 Foxes"]
    expect starting_with("STANDING", send("host", "CORRECT 2 Canberra")) == standings
    for phone in phones {
      expect starting_with("STANDING", receive(phone)) == standings
    }

    expect send("Bo", "JOIN {cast.codes["Owls"]} Bo").last() == "DRAFT 4 Ann | Suva"

    wait_until(asked, 59.7s)
    expect receive("Ann") == []
    expect receive("Ann").first_items(2) == ["CLOSED 4 Suva", "MARK 4 right Suva"]
  })
}

test "a corrected number has the margin that's given, or none" {
  with_server(() => {
    cast = seat(phones)
    cast.answer_and_close(1, "number 60 2 Everest, in metres? | 8489 | 50", [
      "8,848", "8500", "very high",
    ])
    closed = "CLOSED 1 8849 | 50"
    standings: List<Text> = ["STANDING 1 2 0 1 Owls", "STANDING 2 0 0 0 Foxes"]
    expect send("host", "CORRECT 1 8,849 | 50")
      == ["OK", closed, "GROUP 1 right 1 8,848", "GROUP 1 wrong 1 8500"] + standings
    expect receive("Ann") == [closed, "MARK 1 right 8,848"] + standings
    expect receive("Cy") == [closed, "MARK 1 wrong 8500"] + standings
    expect receive("Di") == [closed] + standings

    expect send("host", "correct 1 8849").first_items(2) == ["OK", "CLOSED 1 8849 | 0"]
    expect receive("Ann").first_items(2) == ["CLOSED 1 8849 | 0", "MARK 1 wrong 8,848"]
    for phone in ["Cy", "Di"] { expect receive(phone)[0] == "CLOSED 1 8849 | 0" }
  })
}

test "an ordering is corrected by its letters alone" {
  with_server(() => {
    cast = seat(phones)
    cast.answer_and_close(1, "order 60 3 Oldest first | Jazz | Baroque | Punk | ABC", [
      "b, a, c", "ABC",
    ])
    for solution in ["BA", "Jazz | Baroque | Punk | BAC", "B | A | C", "BAC |", "BACD", ""] {
      expect send("host", "CORRECT 1 {solution}") == ["ERR bad_solution"]
    }

    expect send("host", "CORRECT 1 bac").first_items(2) == ["OK", "CLOSED 1 BAC"]
    for phone in phones { expect receive(phone)[0] == "CLOSED 1 BAC" }
    expect send("Bo", "JOIN {cast.codes["Owls"]} Bo") == [
      "OK Owls",
      "QUESTION 1 order 3 Oldest first",
      "ITEM 1 A Jazz",
      "ITEM 1 B Baroque",
      "ITEM 1 C Punk",
      "CLOSED 1 BAC",
      "MARK 1 right b, a, c",
      "STANDING 1 3 0 1 Owls",
      "STANDING 2 0 0 0 Foxes",
      "STANDING 2 0 0 0 Bats",
    ]
  })
}

test "a correction that changes no mark is still shown and saved" {
  how = each(Stop.all)
  with_server(() => {
    cast = seat(phones)
    cast.answer_and_close(1, "word 60 2 Capital of Ukraine? | Kyiv", ["Kyiv"])
    expect send("host", "CORRECT 1 Kyiv | Kiev") == ["OK", "CLOSED 1 Kyiv | Kiev"]
    expect_on_every_phone(["CLOSED 1 Kyiv | Kiev"])

    stop_server(how, cast.everyone())
    expect carry_on().has("CLOSED 1 Kyiv | Kiev")
    expect starting_with("CLOSED", send("Ann", "JOIN {cast.codes["Owls"]} Ann"))
      == ["CLOSED 1 Kyiv | Kiev"]
  })
}

test "only the host corrects, only a closed question, and only to a solution of its kind" {
  with_server(() => {
    cast = seat(phones)
    cast.answer_and_close(1, "number 60 2 How many? | 4", ["5"])
    run_as_host("ASK word 60 2 Capital of Norway? | Bergen")
    for verb in ["RESUME", "PAUSE"] {
      run_as_host("{verb} 2")
      catch_up(cast.everyone())
      for (line, reason) in [
        ("CORRECT 2 Oslo", "still_open"),
        ("CORRECT 2", "still_open"),
        ("CORRECT 3 Oslo", "no_such_question"),
        ("CORRECT 3", "no_such_question"),
        ("CORRECT 0 5", "no_such_question"),
        ("CORRECT {Int.min_value()} 5", "no_such_question"),
        ("CORRECT", "no_such_question"),
        ("CORRECT 1", "bad_solution"),
        ("CORRECT 1 many", "bad_solution"),
        ("CORRECT 1 5 | -1", "bad_solution"),
        ("CORRECT 1 5 | 1 | 2", "bad_solution"),
      ] {
        expect send("host", line) == ["ERR {reason}"]
      }

      expect send("Ann", "CORRECT 1 5") == ["ERR unknown_command"]
      expect_on_every_phone([])
    }
  })
}

test "a corrected word has the limits of one that's asked" {
  with_server(() => {
    seat([]).answer_and_close(1, "word 60 2 Which letter? | z", [])
    (ten, longest) = ("a | b | c | d | e | f | g | h | i | j", "x".repeat(200))
    for solution in ["", "|", "a |", "| a", "{ten} | k", "{longest}x"] {
      expect send("host", "CORRECT 1 {solution}") == ["ERR bad_solution"]
    }

    for solution in [ten, longest] {
      expect send("host", "CORRECT 1 {solution}") == ["OK", "CLOSED 1 {solution}"]
    }
  })
}

test "a ruling scores the same whether it's made before a correction or after it" {
  (rulings, correction) = ("ACCEPT 1 Kanbra\nREJECT 1 Canbera", "CORRECT 1 Canberra")
  commands = each("{rulings}\n{correction}", "{correction}\n{rulings}")
  with_server(() => {
    cast = seat(phones)
    cast.answer_and_close(1, "word 60 2 Capital of Australia? | Sydney", [
      "Kanbra", "Canbera", "Canberra",
    ])
    expect send("host", commands).count(line => line == "OK") == 3

    stop_server(:kill, cast.everyone())
    expect carry_on().last_items(7) == [
      "CLOSED 1 Canberra",
      "GROUP 1 accepted 1 Kanbra",
      "GROUP 1 rejected 1 Canbera",
      "GROUP 1 right 1 Canberra",
      "STANDING 1 2 0 1 Owls",
      "STANDING 1 2 0 1 Bats",
      "STANDING 3 0 0 0 Foxes",
    ]
  })
}

test "a ruling outlasts a restart and any correction, until the host rules again" {
  with_server(() => {
    cast = seat(phones)
    cast.answer_and_close(1, "word 60 2 Capital of Australia? | Sydney", ["Canberra"])
    run_as_host("REJECT 1 Canberra")
    stop_server(:kill, cast.everyone())
    _ = carry_on()
    expect send("host", "CORRECT 1 Canberra") == ["OK", "CLOSED 1 Canberra"]
    expect send("host", "ACCEPT 1 Canberra").has("STANDING 1 2 0 1 Owls")
    expect send("host", "CORRECT 1 Perth") == ["OK", "CLOSED 1 Perth"]
  })
}

test "a correction that can't be saved isn't shown, and can be made once there's room" {
  with_server(() => {
    cast = seat(phones)
    cast.answer_and_close(1, "word 60 2 Capital of Australia? | Sydney", ["Canberra"])
    set_disk_fault(each(:full, :error))
    expect send("host", "CORRECT 1 Canberra") == ["ERR not_saved"]
    expect send("laptop", "HOST {host_token}").has("CLOSED 1 Sydney")
    expect_on_every_phone([])

    set_disk_fault(:ok)
    run_as_host("CORRECT 1 Canberra")
    expect receive("Ann").first_items(2) == ["CLOSED 1 Canberra", "MARK 1 right Canberra"]
  })
}

test "when two corrections race a ruling, one solution stands, and so does the ruling" {
  with_server(() => {
    cast = seat(phones)
    cast.answer_and_close(1, "word 60 2 Capital of Australia? | Sydney", [
      "Canberra", "Perth", "Hobart",
    ])
    commands = ["CORRECT 1 Canberra", "CORRECT 1 Perth", "ACCEPT 1 Hobart"]
    for command in commands { _ = send(command, "HOST {host_token}") }
    replies = simulate(only: [], () => tasks.map(commands, command => send(command, command)))
    expect replies.all(lines => lines.has("OK"))

    shown = phones.map(phone => {
      var screen = Screen()
      show(edit screen, receive(phone))
      shown_lines(screen)
    })

    solution = if shown[0].has("CLOSED 1 Perth") { "Perth" } else { "Canberra" }
    expect shown.all(lines => lines.has("CLOSED 1 {solution}"))
    expect shown[0].has("MARK 1 right Canberra") == (solution == "Canberra")
    expect shown[1].has("MARK 1 right Perth") == (solution == "Perth")
    expect shown[2].has("MARK 1 accepted Hobart")
    stop_server(:power_cut, cast.everyone())
    expect carry_on().has("CLOSED 1 {solution}")
  })
}
