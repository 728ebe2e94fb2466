// Connections that are silent or slow, and how they end at a shutdown.
import server/scenarios { checkpoint, send_sigterm, wait }
import ../helpers/cast { seat }
import ../helpers/clients { join, receive, register, run_as_host, send, with_server }

with scenarios

test "a phone that only watches stays connected" {
  with_server(() => {
    join("Ann", register("Owls"))
    wait(1h)
    run_as_host("ASK word 30 1 Still there? | yes")
    expect receive("Ann") == ["QUESTION 1 word 1 Still there?"]
  })
}

test "a phone that stops reading holds nobody up, and skips to the latest draft" {
  with_server(() => {
    cast = seat(["Ann", "Bo", "Cy"])
    cast.ask("word 300 1 Who? | nobody")
    padding = "x".repeat(190)

    // Only the last draft of a burst is mirrored, so these are sent singly. About 300 fill Bo's
    // socket, and the rest take less than the minute after which a stuck phone is dropped.
    for i in 0..700 { expect send("Ann", "DRAFT 1 {padding}{i}").has("OK") }

    seen = receive("Bo")
    expect seen.size < 700
    expect seen.last() == "DRAFT 1 Ann | {padding}699"
  })
}

test "a shutdown says goodbye to an idle client, and doesn't wait for it" {
  with_server(() => {
    join("Ann", register("Owls"))
    since = checkpoint()
    send_sigterm()
    expect since.exit_codes() == [0]
    expect checkpoint().at - since.at < 1000
    for connection in ["host", "Ann"] { expect receive(connection) == ["BYE stopping"] }
  })
}
