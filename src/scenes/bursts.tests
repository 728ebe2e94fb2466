// Lines that a phone sends in one write.
import tasks
import server/scenarios { checkpoint, set_disk_fault, wait, write_bytes_until }
import ../helpers/cast { seat }
import ../helpers/clients {
  carry_on, catch_up, exchange, join, receive, register, run_as_host, send, starting_with,
  stop_server, wait_until, with_server,
}

with scenarios

const bach = "Johann Sebastian Bach"

fn replies_in(lines: [Text]) -> List<Text> {
  lines.filter(line => line == "OK" or line.starts_with("ERR "))
}

test "a draft for each keystroke, all sent with a second left, is in time on a slow disk" {
  with_server(() => {
    join("Ann", register("Owls"))
    set_disk_fault(:slow(100ms))
    asked = checkpoint()
    run_as_host("ASK word 3 1 Who? | {bach}")
    wait_until(asked, 2s)
    drafts = List.filled_by(bach.size, last => "DRAFT 1 {bach[..last + 1]}\n")
    var lines = exchange("Ann", drafts.join(""))
    wait_until(asked, 3.1s)
    lines += receive("Ann")
    expect replies_in(lines) == List<Text>.filled(21, "OK")
    expect starting_with("MARK", lines) == ["MARK 1 right {bach}"]
  })
}

test "each whole line of a burst is answered in order, without waiting for an unfinished one" {
  with_server(() => {
    owls = register("Owls")
    join("Ann", owls)
    run_as_host("ASK word 60 1 Who? | {bach}")
    lines = exchange("Ann", "DRAFT 1 Bach\nDRAFT 2 Liszt\nHELLO\nDRAFT 1 Handel\nDRAFT 1 Hay")
    expect replies_in(lines) == ["OK", "ERR no_such_question", "ERR unknown_command", "OK"]

    stop_server(:kill, ["host", "Ann"])
    _ = carry_on()
    expect send("Ann", "JOIN {owls} Ann").last() == "DRAFT 1 Ann | Handel"
  })
}

// A line that gets OK is a draft of its own place in the burst, or of nothing.
table Line     | start: Str                  | reply: Str {
  draft        | "DRAFT 1 "                  | "OK"
  long_draft   | "draft 1 {"x".repeat(190)}" | "OK"
  rubbing_out  | "DRAFT 1"                   | "OK"
  too_early    | "DRAFT 2 "                  | "ERR no_such_question"
  too_long     | "DRAFT 1 {"x".repeat(201)}" | "ERR too_long"
  unknown      | "HELLO "                    | "ERR unknown_command"
  stray_return | "DRAFT 1 \r"                | "ERR bad_text"
  empty        | ""                          | "ERR unknown_command"
}

fn Line.typed(self, index: Size) -> Text {
  if self is :rubbing_out | :empty { @start } else { "{@start}{index}" }
}

// Each line comes with whether it ends in CR LF.
type Pattern = List<(Line, Bool)> where 1 <= it.size <= 8

test "any 4,096 bytes of lines take one sync, and do just what they would one at a time" (
  pattern: Pattern,
) {
  with_server(() => {
    owls = register("Owls")
    join("Ann", owls)
    run_as_host("ASK word 600 1 Who? | {bach}")
    expect send("Ann", "DRAFT 1 Liszt").has("OK")

    var burst = "", replies = List<Text>(), sheet = "Liszt"
    loop {
      (line, has_return) = pattern[replies.size % pattern.size]
      text = line.typed(replies.size)
      ended = if has_return { "{text}\r\n" } else { "{text}\n" }
      if burst.size + ended.size > 4_096 { break }
      burst.add(ended)
      replies.push(line.reply)
      if line.reply == "OK" { sheet = text["DRAFT 1".size..].trim() }
    }

    // A sync that begins now ends before the next tick needs one.
    expect write_bytes_until("Ann", "", 2s, reply => reply.bytes().contains("TIME 1 598"))
        .bytes().size
      > 0
    set_disk_fault(:slow(300ms))
    expect replies_in(exchange("Ann", burst, 450ms)) == replies

    stop_server(:power_cut, ["host", "Ann"])
    set_disk_fault(:ok)
    _ = carry_on()
    expect send("Ann", "JOIN {owls} Ann").last() == "DRAFT 1 Ann | {sheet}"
  })
}

test "no draft of a burst gets OK unless it's saved, or after the deadline" {
  with_server(() => {
    join("Ann", register("Owls"))
    asked = checkpoint()
    run_as_host("ASK word 3 1 Who? | {bach}")
    set_disk_fault(each(:full, :error))
    burst = "DRAFT 1 Bach\nHELLO\nDRAFT 1 Handel\n"
    expect replies_in(exchange("Ann", burst))
      == ["ERR not_saved", "ERR unknown_command", "ERR not_saved"]
    wait_until(asked, 3.1s)
    expect replies_in(exchange("Ann", burst)) == ["ERR closed", "ERR unknown_command", "ERR closed"]
  })
}

test "the lines before one that's too long still count, and those after it don't" {
  with_server(() => {
    owls = register("Owls")
    join("Ann", owls)
    run_as_host("ASK word 60 1 Who? | {bach}")
    lines = send("Ann", "DRAFT 1 Bach\nDRAFT 1 Handel\n{"x".repeat(4_097)}\nDRAFT 1 Haydn")
    expect replies_in(lines) == ["OK", "OK"] and lines.last() == "BYE line_too_long"
    expect send("Bo", "JOIN {owls} Bo").last() == "DRAFT 1 Ann | Handel"
  })
}

test "a flood from one team's phones delays another team's draft by no more than two syncs" {
  with_server(() => {
    owls = register("Owls")
    for i in 0..5 { join("owl-{i}", owls) }
    join("Cy", register("Foxes"))
    run_as_host("ASK word 600 1 Who? | {bach}")
    catch_up(["Cy"])
    set_disk_fault(:slow(100ms))
    flood = "DRAFT 1 {"x".repeat(190)}\n".repeat(300)
    (_, lines) = tasks.all(
      () => tasks.map_index(5, i => exchange("owl-{i}", flood)),
      () => {
        wait(150ms)
        exchange("Cy", "DRAFT 1 Bach\n", 320ms)
      },
    )
    expect lines.has("OK")
  })
}

test "the host is shown what each command of a burst did, before the next is answered" {
  with_server(() => {
    _ = seat(["Ann", "Cy"])
    expect exchange("host", "ASK word 60 2 Where? | Oslo\nPAUSE 1\nDANCE\nCLOSE 2\nCLOSE 1\n") == [
      "OK",
      "QUESTION 1 word 2 Where?",
      "TIME 1 60",
      "ANSWERED 1 0",
      "OK",
      "PAUSED 1 60",
      "ERR unknown_command",
      "ERR no_such_question",
      "OK",
      "CLOSED 1 Oslo",
    ]
  })
}

test "each line of a burst that's all refused gets its own reason, and the sheet stays" {
  with_server(() => {
    _ = seat(["Ann", "Cy"])
    run_as_host("ASK word 60 2 Where? | Oslo")
    expect send("Ann", "DRAFT 1 Bergen").has("OK")
    run_as_host("PAUSE 1")
    catch_up(["Ann"])
    expect exchange("Ann", "DRAFT 1 Oslo\nCLOSE 1\nDRAFT 2 Oslo\nDRAFT 1\n")
      == ["ERR paused", "ERR unknown_command", "ERR no_such_question", "ERR paused"]

    run_as_host("CLOSE 1")
    expect starting_with("MARK", receive("Ann")) == ["MARK 1 wrong Bergen"]
  })
}
