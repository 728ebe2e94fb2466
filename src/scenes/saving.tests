// Restarts and bad disks.
import tasks
import server/scenarios {
  checkpoint, read_file_bytes, run_command, set_disk_fault, start, wait, write_file,
}
import ../helpers/cast { seat }
import ../helpers/clients {
  Stop, carry_on, exchange, folder, host_token, join, receive, register, run_as_host, send,
  starting_with, stop_server, wait_until, with_server,
}

with scenarios

const norway = "ASK word 60 2 Capital of Norway? | Oslo"

test "the teams, the scores and a ruling come back, but the host's token doesn't" {
  with_server(() => {
    cast = seat(["Ann", "Cy"])
    (owls, foxes) = (cast.codes["Owls"], cast.codes["Foxes"])
    for (number, solution, by_owls) in [(1, "Kyiv", "Kiev"), (2, "Lima", "Lima")] {
      run_as_host("ASK word 30 2 Where? | {solution}")
      expect send("Ann", "DRAFT {number} {by_owls}").has("OK")
      expect send("Cy", "DRAFT {number} {solution}").has("OK")
      run_as_host("CLOSE {number}")
    }

    stop_server(:kill, cast.everyone())
    token = "another-token-for-this-test"
    start(["HOST_TOKEN={token}"])
    expect send("old host", "HOST {host_token}") == ["ERR denied"]
    standings: List<Text> = ["STANDING 1 5 1 2 Foxes", "STANDING 2 2 0 1 Owls"]
    expect send("Ann", "JOIN {owls} Ann").last_items(2) == standings
    expect send("Cy", "JOIN {foxes} Cy").last_items(2) == standings
    run_as_host("HOST {token}")
    run_as_host("ACCEPT 1 Kiev")

    stop_server(:power_cut, cast.everyone())
    start([])
    lines = send("Ann", "JOIN {owls} Ann")
    expect lines.has("MARK 1 accepted Kiev") and lines.has("STANDING 1 5 1 2 Owls")
    run_as_host("HOST {token}")
    expect send("host", "TEAM owls") == ["ERR name_taken"]
    expect send("host", norway).has("QUESTION 3 word 2 Capital of Norway?")
    expect scenarios.count_writes_containing(owls) > 0
    expect scenarios.count_writes_containing("token") == 0
  })
}

test "a question that was running comes back paused, with its drafts and its secrets" {
  how = each(Stop.all)
  with_server(() => {
    cast = seat(["Ann", "Cy"])
    (owls, foxes) = (cast.codes["Owls"], cast.codes["Foxes"])
    for i in 1..20 { join("before-{i}", owls) }
    asked = checkpoint()
    run_as_host(norway)
    expect send("Ann", "DRAFT 1 Bergen").has("OK")
    wait_until(asked, 20.5s)
    stop_server(how, cast.everyone())
    wait(1h)

    question: List<Text> = ["QUESTION 1 word 2 Capital of Norway?", "PAUSED 1 40"]
    shown = ["STANDING 1 0 0 0 Owls", "STANDING 1 0 0 0 Foxes"].map(line => "{line}") + question
    expect carry_on()[3..] == shown + ["ANSWERED 1 1"]
    for i in 0..20 {
      expect exchange("owl-{i}", "JOIN {owls} Ann\n")[1..] == shown + ["DRAFT 1 Ann | Bergen"]
    }

    expect exchange("Cy", "JOIN {foxes} Cy\n")[1..] == shown
    run_as_host("RESUME 1")
    expect send("owl-0", "DRAFT 1 Oslo").has("OK")
    wait(40s)
    expect receive("owl-0").has("MARK 1 right Oslo")
  })
}

test "a paused question keeps just the time that it had, through any number of restarts" {
  with_server(() => {
    cast = seat(["Ann", "Cy"])
    owls = cast.codes["Owls"]
    asked = checkpoint()
    run_as_host(norway)
    expect send("Ann", "DRAFT 1 Oslo").has("OK")
    wait_until(asked, 50.7s)
    expect send("host", "PAUSE 1").has("PAUSED 1 10")
    for how in Stop.all {
      stop_server(how, ["host", "Ann"])
      expect carry_on().has("PAUSED 1 10")
      expect send("Ann", "JOIN {owls} Ann").has("PAUSED 1 10")
    }

    if each(false, true) {
      run_as_host("CLOSE 1")
    } else {
      resumed = checkpoint()
      run_as_host("RESUME 1")
      wait_until(resumed, 9.1s)
      expect receive("Ann") == []
    }

    expect starting_with("MARK", receive("Ann")) == ["MARK 1 right Oslo"]
  })
}

test "while saves fail, people can look and the clock runs, but the closing waits for the disk" {
  with_server(() => {
    cast = seat(["Ann", "Cy"])
    owls = cast.codes["Owls"]
    asked = checkpoint()
    run_as_host(norway)
    expect send("Ann", "DRAFT 1 Bergen").has("OK")
    _ = receive("host")

    set_disk_fault(each(:full, :error))
    expect send("Ann", "DRAFT 1 Oslo") == ["ERR not_saved"]
    for line in ["TEAM Bats", "PAUSE 1", "CLOSE 1"] {
      expect send("host", line) == ["ERR not_saved"]
    }

    wait_until(asked, 30.5s)
    expect exchange("Bo", "JOIN {owls} Bo\n").last_items(2) == ["TIME 1 30", "DRAFT 1 Ann | Bergen"]
    wait_until(asked, 70.5s)
    expect send("Ann", "DRAFT 1 Oslo") == ["ERR closed"]
    for verb in ["PAUSE", "RESUME"] { expect send("host", "{verb} 1") == ["ERR closed"] }
    for verb in ["ACCEPT", "CORRECT"] {
      expect send("host", "{verb} 1 Bergen") == ["ERR still_open"]
    }

    for phone in ["Bo", "Cy"] { expect starting_with("CLOSED", receive(phone)) == [] }

    set_disk_fault(:ok)
    wait(1s)
    expect receive("Ann").first_items(2) == ["CLOSED 1 Oslo", "MARK 1 wrong Bergen"]
    run_as_host("TEAM Bats")
    before = send("laptop", "HOST {host_token}")
    stop_server(:power_cut, cast.everyone())
    expect carry_on() == before
  })
}

test "a pause or a resume that changes nothing needs no room on the disk" {
  (verb, other) = each(("PAUSE", "RESUME"), ("RESUME", "PAUSE"))
  with_server(() => {
    run_as_host(norway)
    run_as_host("{verb} 1")
    set_disk_fault(:full)
    wait(3s)
    expect send("host", "{other} 1") == ["ERR not_saved"]
    expect send("host", "{verb} 1") == ["OK"]
  })
}

test "a server that restarts on a full disk shows the quiz, and takes changes once there's room" {
  with_server(() => {
    owls = register("Owls")
    run_as_host(norway)
    stop_server(each(Stop.all), ["host"])
    set_disk_fault(:full)
    expect carry_on().has("TEAM {owls} Owls")
    for _ in 0..100 { expect send("host", "RESUME 1") == ["ERR not_saved"] }

    set_disk_fault(:ok)
    run_as_host("CLOSE 1")
    stop_server(:power_cut, ["host"])
    expect carry_on().has("CLOSED 1 Oslo")
  })
}

test "a disk that's slower than the countdown delays a draft, but doesn't shut it out" {
  with_server(() => {
    _ = seat(["Ann", "Cy"])
    run_as_host(norway)
    set_disk_fault(:slow(2s))
    wait(5s)
    expect not send("Ann", "DRAFT 1 Oslo").has("OK")
    wait(10s)
    expect receive("Ann") == ["OK", "DRAFT 1 Ann | Oslo"]
    wait(55s)
    expect receive("Ann").has("MARK 1 right Oslo")
  })
}

test "a name isn't said to be taken by a team that couldn't be saved" {
  with_server(() => {
    for i in 0..3 { expect send("device-{i}", "HOST {host_token}") == ["OK"] }
    replies = simulate(only: [], () => {
      set_disk_fault(:full)
      tasks.map_index(3, i => send("device-{i}", "TEAM Owls"))
    })

    expect replies.all(lines => lines == ["ERR not_saved"])
  })
}

test "drafts that arrive together don't each wait for a sync of their own" {
  with_server(() => {
    for i in 0..40 { join("player-{i}", register("Team {i}")) }
    run_as_host("ASK word 2 2 Capital of Norway? | Oslo")
    set_disk_fault(:slow(100ms))
    _ = tasks.map_index(40, i => send("player-{i}", "DRAFT 1 Oslo"))
    wait(3s)
    expect receive("host").has("GROUP 1 right 40 Oslo")
  })
}

test "a question doesn't run out while a shutdown waits for a stuck phone" {
  with_server(() => {
    cast = seat(["Ann", "Cy"])
    run_as_host("ASK word 2 2 Capital of Norway? | Oslo")
    _ = exchange("Ann", "DRAFT 1 Os")
    stop_server(:sigterm, cast.everyone())
    expect carry_on().has("PAUSED 1 2")
  })
}

// Runs another server to its end, which has to be a failure that gives this reason.
fn expect_no_start(arguments: Str, exit_code: Int, reason: Str) {
  ended = run_command("--listen 127.0.0.1:8091 {arguments}")
  expect ended.exit_code == exit_code and ended.stderr.contains(reason)
}

test "the server needs a folder, and one that no other server has" {
  with_server(() => {
    expect_no_start("", 2, "--data")
    write_file("plain", "a file")
    expect_no_start("--data plain", 1, "can't use the folder")
    expect_no_start("--data {folder}", 1, "another process")

    owls = register("Owls")
    stop_server(:power_cut, ["host"])
    expect carry_on().has("TEAM {owls} Owls")
  })
}

test "a quiz that has been overwritten with random bytes is refused, and left as it is" {
  with_server(() => {
    _ = register("Owls")
    stop_server(:kill, ["host"])
    files = ["begun", "quiz.0", "quiz.1"].map(name => "{folder}/{name}")
    for file in files {
      saved = read_file_bytes(file) else panic("a file is missing")
      write_file(file, Random.bytes(saved.size))
    }

    noise = files.map(file => read_file_bytes(file))
    expect_no_start("--data {folder}", 1, "damaged")
    expect files.map(file => read_file_bytes(file)) == noise
  })
}

test "a record that was cut short is dropped, with a word, and the log carries on from before it" {
  with_server(() => {
    cast = seat(["Ann", "Cy"])
    run_as_host("ASK word 60 2 Where? | Kyiv")
    expect send("Ann", "DRAFT 1 Kiev").has("OK")
    run_as_host("CLOSE 1")
    log = "{folder}/quiz.0"
    before_ruling = saved_part_of(log).size
    run_as_host("ACCEPT 1 Kiev")
    stop_server(:kill, cast.everyone())
    saved = saved_part_of(log)
    write_file(log, saved[..(before_ruling + saved.size) / 2])

    since = checkpoint()
    shown = carry_on()
    expect since.was_logged("weren't complete lines, so they're being removed")
    expect shown.has("GROUP 1 doubtful 1 Kiev") and shown.has("STANDING 1 0 0 0 Owls")

    run_as_host("ACCEPT 1 Kiev")
    stop_server(:kill, ["host"])
    kept = carry_on()
    expect kept.has("GROUP 1 accepted 1 Kiev") and kept.has("STANDING 1 2 0 1 Owls")
  })
}

// A log's file ends in zeros, which are room for the records to come.
fn saved_part_of(log: Str) -> List<u8> {
  saved = read_file_bytes(log) else panic("the log is missing")
  last = saved.find_last_where(byte => byte != 0) else panic("the log is empty")
  saved[..last + 1]
}

// An earlier build saved this folder, which has every kind of entry. Only the zeros at the end of
// its log have been left out. Don't make it afresh, since it's what checks that old quizzes open.
const earlier_folder = embed "saved_earlier/"

test "a folder that an earlier build saved opens as it did then" {
  with_server(() => {
    stop_server(:kill, ["host"])
    for (name, contents) in earlier_folder { write_file("{folder}/{name}", contents) }
    code = "vbhzygvhmxh8nd2q"
    expect carry_on() == [
      "OK",
      "TEAM {code} Owls",
      "QUESTION 1 word 2 Where?",
      "CLOSED 1 Kyiv",
      "GROUP 1 accepted 1 Kiev",
      "QUESTION 2 number 1 How many?",
      "CLOSED 2 5 | 0.5",
      "GROUP 2 right 1 5",
      "STANDING 1 4 1 2 Owls",
      "QUESTION 3 order 3 Which came first?",
      "ITEM 3 A hen",
      "ITEM 3 B egg",
      "PAUSED 3 60",
      "ANSWERED 3 1",
    ]
    expect send("Bo", "JOIN {code} Bo").last() == "DRAFT 3 Ann | b, a"
  })
}
