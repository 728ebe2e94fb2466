// Pausing a question.
import tasks
import server/scenarios { checkpoint, wait }
import ../helpers/clients {
  catch_up, exchange, join, receive, register, run_as_host, send, starting_with, wait_until,
  with_server,
}

with scenarios

const question = "ASK word 30 2 Capital of Norway? | Oslo"

test "a pause holds the sheets and the clock, which goes on with just the time that was left" {
  with_server(() => {
    join("Ann", register("Owls"))
    join("Cy", register("Foxes"))
    asked = checkpoint()
    run_as_host(question)
    expect send("Ann", "DRAFT 1 Bergen").has("OK")
    catch_up(["host", "Cy"])

    wait_until(asked, 10.5s)
    expect send("host", "PAUSE 1") == ["OK", "PAUSED 1 20"]
    for phone in ["Ann", "Cy"] { expect receive(phone) == ["PAUSED 1 20"] }
    expect send("host", "PAUSE 1") == ["OK"]
    for line in ["DRAFT 1 Oslo", "DRAFT 1"] { expect send("Ann", line) == ["ERR paused"] }
    for line in [question, "ACCEPT 1 Oslo"] { expect send("host", line) == ["ERR still_open"] }
    expect exchange("Di", "JOIN {register("Bats")} Di\n").last() == "PAUSED 1 20"

    everyone = ["host", "Ann", "Cy", "Di"]
    catch_up(everyone)
    wait(10m)
    resumed = checkpoint()
    expect exchange("host", "RESUME 1\n") == ["OK", "TIME 1 20"]
    for phone in ["Ann", "Cy", "Di"] { expect exchange(phone, "") == ["TIME 1 20"] }

    wait_until(resumed, 5s)
    expect send("host", "RESUME 1") == ["OK"]
    wait_until(resumed, 19.45s)
    expect send("Ann", "DRAFT 1 Oslo").first_items(4)
      == ["OK", "DRAFT 1 Ann | Oslo", "CLOSED 1 Oslo", "MARK 1 right Oslo"]
  })
}

test "only the host pauses, and only the open question, which can then be closed" {
  with_server(() => {
    owls = register("Owls")
    join("Ann", owls)
    run_as_host(question)
    expect send("Ann", "DRAFT 1 Oslo").has("OK")
    catch_up(["host"])
    for verb in ["PAUSE", "RESUME"] {
      expect send("Ann", "{verb} 1") == ["ERR unknown_command"]
      for number in ["2", "0", ""] {
        expect send("host", "{verb} {number}") == ["ERR no_such_question"]
      }
    }

    ["OK", paused] = send("host", "PAUSE 1") else panic("the pause was refused")
    expect exchange("Bo", "JOIN {owls} Bo\n").last_items(2) == [paused, "DRAFT 1 Ann | Oslo"]

    run_as_host("CLOSE 1")
    expect receive("Bo").has("MARK 1 right Oslo")
    for verb in ["PAUSE", "RESUME"] { expect send("host", "{verb} 1") == ["ERR closed"] }
    expect exchange("host", "{question}\n").has("TIME 2 30")
    wait(30s)
    expect receive("host").has("CLOSED 2 Oslo")
  })
}

test "a draft that races a pause is marked exactly if it was confirmed" {
  with_server(() => {
    join("Ann", register("Owls"))
    run_as_host(question)
    _ = send("Ann", "DRAFT 1 Bergen")
    (reply, _) = simulate(
      only: [],
      () => tasks.all(() => send("Ann", "DRAFT 1 Oslo"), () => run_as_host("PAUSE 1")),
    )
    expect reply.has("OK") != reply.has("ERR paused")
    run_as_host("CLOSE 1")
    marked = if reply.has("OK") { "MARK 1 right Oslo" } else { "MARK 1 wrong Bergen" }
    expect starting_with("MARK", receive("Ann")) == [marked]
  })
}
