// Lines that a phone sends in one write. These run the server in scenes, as main.tests does.
import server/scenarios { checkpoint, set_disk_fault, wait }
import ./clients {
  carry_on, exchange, join, receive, register, run_as_host, send, starting_with, stop_server,
  wait_until, with_server,
}

with scenarios

const bach = "Johann Sebastian Bach"

fn replies_in(lines: [Text]) -> List<Text> {
  lines.filter(line => line == "OK" or line.starts_with("ERR "))
}

test "a draft for each keystroke, all sent with a second left, is in time on a slow disk" {
  with_server(() => {
    join("Ann", register("Owls"))
    set_disk_fault(:slow(100ms))
    asked = checkpoint()
    run_as_host("ASK word 3 1 Who? | {bach}")
    wait_until(asked, 2s)
    drafts = List.filled_by(bach.size, last => "DRAFT 1 {bach[..last + 1]}\n")
    var lines = exchange("Ann", drafts.join(""))
    wait_until(asked, 3.1s)
    lines += receive("Ann")
    expect replies_in(lines) == List<Text>.filled(21, "OK")
    expect starting_with("MARK", lines) == ["MARK 1 right {bach}"]
  })
}

test "each whole line of a burst is answered in order, without waiting for an unfinished one" {
  with_server(() => {
    owls = register("Owls")
    join("Ann", owls)
    run_as_host("ASK word 60 1 Who? | {bach}")
    lines = exchange("Ann", "DRAFT 1 Bach\nDRAFT 2 Liszt\nHELLO\nDRAFT 1 Handel\nDRAFT 1 Hay")
    expect replies_in(lines) == ["OK", "ERR no_such_question", "ERR unknown_command", "OK"]

    stop_server(:kill, ["host", "Ann"])
    _ = carry_on()
    expect send("Ann", "JOIN {owls} Ann").last() == "DRAFT 1 Ann | Handel"
  })
}
