// Who gets in with a team's code. These run the real main, as main.tests does.
import server/scenarios { write_bytes }
import ./clients { host_token, join, receive, register, run_as_host, send, with_server }

with scenarios

// The phone has to be sent just one line, with an explanation, and then be closed.
fn refusal_of(line: Str) -> Text {
  reply = write_bytes("refused", "{line}\nDRAFT 1 sabotage\n", 1s)
  lines = reply.bytes().utf8_lossy().lines().map(sent => "{sent}")
  expect lines[0].starts_with("ERR ") and lines.size == 1 and reply.is_closed()
  ["ERR", reason, _, ..] = lines[0].words().list() else panic("there's no explanation")
  reason
}

test "a team's 21st phone is turned away, and nobody else notices" {
  with_server(() => {
    (owls, foxes) = (register("Owls"), register("Foxes"))
    run_as_host("ASK word 600 1 Capital of Peru? | Lima")
    for i in 0..20 { join("owl-{i}", owls) }
    expect refusal_of("JOIN {owls} Eve") == "team_full"

    join("Cy", foxes)
    for i in 0..25 { expect send("device-{i}", "HOST {host_token}")[0] == "OK" }
    expect send("owl-0", "DRAFT 1 Lima") == ["OK", "DRAFT 1 owl-0 | Lima"]
    for i in 1..20 { expect receive("owl-{i}") == ["DRAFT 1 owl-0 | Lima"] }
  })
}
