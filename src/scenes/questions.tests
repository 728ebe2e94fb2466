// Asking a question, and the clock that closes it.
import server/scenarios { wait }
import ../helpers/cast { seat }
import ../helpers/clients { exchange, join, receive, register, run_as_host, send, with_server }

with scenarios

test "one clock counts a question down and closes it for everyone, even a latecomer" {
  with_server(() => {
    (owls, foxes) = (register("Owls"), register("Foxes"))
    join("Ann", owls)
    question = "QUESTION 1 word 2 Capital of Peru?"
    expect exchange("host", "ASK word 3 2 Capital of Peru? | Lima\n")
      == ["OK", question, "TIME 1 3", "ANSWERED 1 0"]

    wait(1s)
    expect exchange("Cy", "JOIN {foxes} Cy\n").last_items(2) == [question, "TIME 1 2"]
    wait(1.5s)
    expect exchange("Ann", "") == [question, "TIME 1 3", "TIME 1 2", "TIME 1 1"]
    wait(300ms)
    for connection in ["Ann", "Cy", "host"] { expect receive(connection)[0] == "CLOSED 1 Lima" }
  })
}

test "a question that's closed early doesn't leave its deadline to the next" {
  with_server(() => {
    run_as_host("ASK word 3 1 First? | one | uno")
    expect send("host", "ASK word 9 1 Second? | two") == ["ERR still_open"]
    expect send("host", "CLOSE 2") == ["ERR no_such_question"]
    expect send("host", "CLOSE 1") == ["OK", "CLOSED 1 one | uno"]

    run_as_host("ASK word 9 1 Second? | two")
    expect send("host", "CLOSE 1") == ["ERR closed"]
    wait(8s)
    expect receive("host") == []
    wait(1s)
    expect receive("host") == ["CLOSED 2 two"]
  })
}

test "an ordering's items are shown as the host listed them, and answered by letter" {
  with_server(() => {
    join("Ann", register("Owls"))
    run_as_host("ASK order 30 1 Nearest the sun first | Mars | Venus | Earth | BCA")
    expect receive("Ann") == [
      "QUESTION 1 order 1 Nearest the sun first",
      "ITEM 1 A Mars",
      "ITEM 1 B Venus",
      "ITEM 1 C Earth",
    ]
    _ = send("Ann", "DRAFT 1 b, c, a")
    wait(30s)
    expect receive("Ann") == ["CLOSED 1 BCA", "MARK 1 right b, c, a", "STANDING 1 1 0 1 Owls"]
  })
}

test "what follows a bar in a question is read as its solution" {
  with_server(() => {
    _ = seat(["Ann", "Bo", "Cy"])
    run_as_host("ASK word 60 1 What's |-3|? | 3")
    expect receive("Ann") == ["QUESTION 1 word 1 What's"]
    expect send("Ann", "DRAFT 1 -3").has("OK")
    run_as_host("CLOSE 1")
    expect receive("Ann").first_items(2) == ["CLOSED 1 -3 | ? | 3", "MARK 1 right -3"]
  })
}
