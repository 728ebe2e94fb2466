// Has the simulator kill the server, cut its power and break its disk at each step of a save.
import tasks
import server/scenarios { checkpoint, wait }
import ../helpers/clients {
  carry_on, host_token, join, receive, register, run_as_host, send, starting_with, stop_server,
  wait_until, with_server,
}

with scenarios

// Sends one draft after another, until one isn't confirmed. Returns the answers that the sheet may
// then have, and all that the phone was sent.
fn write_drafts(phone: Str) -> (List<Text>, List<Text>) {
  var allowed: List<Text> = ["Bergen"], seen = List<Text>()
  for answer in ["Narvik", "Oslo", "Stavanger"] {
    lines = send(phone, "DRAFT 1 {answer}")
    seen += lines
    if lines.has("OK") or lines.has("DRAFT 1 {phone} | {answer}") {
      allowed = [answer]
    } else {
      if not lines.has("ERR closed") { allowed.push(answer) }
      break
    }
  }

  wait(500ms)
  (allowed, seen + receive(phone))
}

test "whatever fails around a deadline, no confirmed draft or closing that was shown is lost" {
  with_server(() => {
    phones = ["Ann", "Cy"]
    codes = [register("Owls"), register("Foxes")]
    for team, phone in phones { join(phone, codes[team]) }
    asked = checkpoint()
    run_as_host("ASK word 2 2 Capital of Norway? | Oslo")
    for phone in phones { expect send(phone, "DRAFT 1 Bergen").has("OK") }

    // With no fault, the deadline falls between the second draft and the third.
    wait_until(asked, 1.85s)
    written = simulate(() => tasks.map(phones, phone => write_drafts(phone)))

    shown = codes.map(code => send("early {code}", "JOIN {code} Bo"))
    stop_server(:power_cut, ["host"])
    state = carry_on()
    is_closed = state.has("CLOSED 1 Oslo")
    expect is_closed != state.has("PAUSED 1 1")
    if not is_closed { run_as_host("CLOSE 1") }

    for team, (allowed, seen) in written {
      [mark] = starting_with("MARK", send("late {team}", "JOIN {codes[team]} Di"))
        else panic("the team's answer was lost")
      expect allowed.any(answer => mark.ends_with(answer))
      for line in seen + shown[team] {
        if line.starts_with("CLOSED") { expect is_closed }
        if line.starts_with("MARK") { expect line == mark }
      }
    }
  })
}

test "whatever fails, a burst never leaves an earlier draft than one that was confirmed" {
  with_server(() => {
    owls = register("Owls")
    join("Ann", owls)
    run_as_host("ASK word 86400 2 Capital of Norway? | Oslo")
    answers = ["Bergen", "Narvik", "Oslo", "Stavanger"]
    expect send("Ann", "DRAFT 1 {answers[0]}").has("OK")
    burst = answers[1..].map(answer => "DRAFT 1 {answer}").join("\n")
    confirmed = simulate(() => send("Ann", burst)).count(line => line == "OK")

    stop_server(:power_cut, ["host"])
    _ = carry_on()
    sheet = send("Bo", "JOIN {owls} Bo").last()
    expect answers[confirmed..].any(answer => sheet == "DRAFT 1 Ann | {answer}")
  })
}

test "whatever fails, each of the host's commands happens whole, and lasts if it was confirmed" {
  with_server(() => {
    join("Ann", register("Owls"))
    run_as_host("ASK word 30 2 Capital of Ukraine? | Kyiv")
    expect send("Ann", "DRAFT 1 Kiev").has("OK")
    run_as_host("CLOSE 1")

    // Each command comes with two lines that it leads to.
    commands = [
      ("TEAM Bats", "Bats", " 0 0 0 Bats"),
      ("ACCEPT 1 Kiev", "GROUP 1 accepted 1 Kiev", "STANDING 1 2 0 1 Owls"),
      (
        "ASK word 86400 2 Capital of Peru? | Lima",
        "QUESTION 2 word 2 Capital of Peru?",
        "ANSWERED 2 0",
      ),
    ]
    for (command, _, _) in commands { _ = send(command, "HOST {host_token}") }
    replies = simulate(() => tasks.map(commands, ((command, _, _)) => send(command, command)))

    shown = send("laptop", "HOST {host_token}") + replies.flat_map(lines => lines)
    expect send("laptop", "TEAM Moles").has("OK")
    stop_server(:power_cut, ["host"])
    kept = carry_on()
    for index, (_, effect, other_effect) in commands {
      is_kept = kept.any(line => line.ends_with(effect))
      expect is_kept == kept.any(line => line.ends_with(other_effect))
      if replies[index].has("OK") or shown.any(line => line.ends_with(effect)) { expect is_kept }
    }
  })
}

test "whatever fails while the server starts, it can start again, with the quiz that it had" {
  is_new = each(false, true)
  with_server(() => {
    owls = register("Owls")
    stop_server(:kill, ["host"])
    simulate(() => if is_new { clients.start_on_new_folder() } else { scenarios.start([]) })

    _ = send("laptop", "HOST {host_token}")
    expect send("laptop", "TEAM Moles").has("OK")
    stop_server(:power_cut, [])
    teams = starting_with("TEAM", carry_on())
    expect teams.has("TEAM {owls} Owls") != is_new
    expect teams.any(line => line.ends_with("Moles"))
  })
}

test "whatever fails, a correction happens whole, and lasts if it was confirmed or shown" {
  with_server(() => {
    join("Ann", register("Owls"))
    run_as_host("ASK word 30 2 Capital of Australia? | Sydney")
    expect send("Ann", "DRAFT 1 Canberra").has("OK")
    run_as_host("CLOSE 1")
    seen = simulate(() => send("host", "CORRECT 1 Canberra") + receive("Ann"))

    shown = seen + send("laptop", "HOST {host_token}")
    stop_server(:power_cut, ["host"])
    kept = carry_on().last_items(3)
    if kept[0] == "CLOSED 1 Canberra" or shown.has("CLOSED 1 Canberra") or seen.has("OK") {
      expect kept == ["CLOSED 1 Canberra", "GROUP 1 right 1 Canberra", "STANDING 1 2 0 1 Owls"]
    } else {
      expect kept == ["CLOSED 1 Sydney", "GROUP 1 wrong 1 Canberra", "STANDING 1 0 0 0 Owls"]
    }
  })
}
