// A team's twenty places, and who loses one to a namesake.
import tasks
import server/scenarios { close, wait, write_bytes }
import ../helpers/clients {
  dial_from_venue, exchange, host_token, join, receive, register, run_as_host, send, with_server,
}

with scenarios

// The phone has to be sent just one line, with an explanation, and then be closed.
fn refusal_of(line: Str) -> Text {
  reply = write_bytes("refused", "{line}\nDRAFT 1 sabotage\n", 1s)
  lines = reply.bytes().utf8_lossy().lines().map(sent => "{sent}")
  expect lines[0].starts_with("ERR ") and lines.size == 1 and reply.is_closed()
  ["ERR", reason, _, ..] = lines[0].words().list() else panic("there's no explanation")
  reason
}

test "a team's 21st phone is turned away, and nobody else notices" {
  with_server(() => {
    (owls, foxes) = (register("Owls"), register("Foxes"))
    run_as_host("ASK word 600 1 Capital of Peru? | Lima")
    for i in 0..20 { join("owl-{i}", owls) }
    expect refusal_of("JOIN {owls} Eve") == "team_full"

    join("Cy", foxes)
    for i in 0..25 { expect send("device-{i}", "HOST {host_token}")[0] == "OK" }
    expect send("owl-0", "DRAFT 1 Lima") == ["OK", "DRAFT 1 owl-0 | Lima"]
    for i in 1..20 { expect receive("owl-{i}") == ["DRAFT 1 owl-0 | Lima"] }
  })
}

test "of forty phones that join at once under different names, exactly twenty get in" {
  with_server(() => {
    owls = register("Owls")

    // The simulator delays each accept a little, which adds up for the last in line.
    replies = simulate(
      only: [],
      () => tasks.map_index(40, i => exchange("{i}", "JOIN {owls} owl-{i}\n", 1s)),
    )
    expect replies.count(lines => lines.has("OK Owls")) == 20
    expect replies.count(lines => lines == ["ERR team_full"]) == 20
  })
}

test "of forty phones that join at once under one name, all get in, and exactly twenty stay" {
  with_server(() => {
    owls = register("Owls")
    line = "JOIN {owls} Ann\n"
    replies = simulate(only: [], () => tasks.map_index(40, i => exchange("{i}", line, 1s)))
    expect replies.all(lines => lines[0] == "OK Owls")

    wait(5s)
    last_lines = List.filled_by(40, i => copy (replies[i] + receive("{i}")).last())
    expect last_lines.count(last => last == "BYE replaced") == 20
    for i, last in last_lines {
      if last != "BYE replaced" { expect send("{i}", "HELLO") == ["ERR unknown_command"] }
    }
  })
}

test "a draft that races its phone's replacement counts exactly if it was confirmed" {
  with_server(() => {
    owls = register("Owls")
    run_as_host("ASK word 600 1 Capital of Norway? | Oslo")
    join("Ann", owls)
    for i in 1..20 { join("owl-{i}", owls) }
    expect send("Ann", "DRAFT 1 Bergen").has("OK")
    (seen, _) = simulate(
      only: [],
      () => tasks.all(() => send("Ann", "DRAFT 1 Oslo"), () => send("newcomer", "JOIN {owls} Ann")),
    )
    expect (seen + send("Ann", "DRAFT 1 Narvik")).has("BYE replaced")
    sheet = if seen.has("OK") { "DRAFT 1 Ann | Oslo" } else { "DRAFT 1 Ann | Bergen" }
    expect receive("owl-1").last() == sheet
  })
}

// The phone has to be told that it has lost its place, and be closed.
fn expect_replaced(phone: Str) {
  reply = write_bytes(phone, "", 1s)
  expect reply.bytes().utf8_lossy().lines().last() == "BYE replaced" and reply.is_closed()
}

test "on a full team, a newcomer takes the place of the earliest teammate with that name" {
  with_server(() => {
    (owls, foxes) = (register("Owls"), register("Foxes"))
    run_as_host("ASK word 600 1 Capital of Norway? | Oslo")
    expect send("fox", "JOIN {foxes} Ann")[0] == "OK Foxes"
    names = ["Ann", "Bo", "Cy", "Di", "Ed"]
    for i in 0..20 {
      expect send("owl-{i}", "JOIN {owls} {names[i % 5]}")[0] == "OK Owls"
    }

    expect send("owl-0", "DRAFT 1 Oslo").has("OK")
    expect refusal_of("JOIN {owls} Fay") == "team_full"
    expect receive("owl-0") == []

    lines = send("newcomer", "JOIN {owls} ANN")
    expect lines[0] == "OK Owls" and lines.last() == "DRAFT 1 Ann | Oslo"
    expect_replaced("owl-0")
    expect refusal_of("JOIN {owls} Fay") == "team_full"

    wait(5s)
    expect send("newcomer", "DRAFT 1 Bergen").has("OK")
    for i in 1..20 {
      expect receive("owl-{i}") == ["DRAFT 1 Ann | Oslo", "DRAFT 1 ANN | Bergen"]
    }

    expect send("fox", "DRAFT 1 Narvik") == ["OK", "DRAFT 1 Ann | Narvik"]

    // To the server, phones that are left alone have vanished.
    wait(7m)
    expect send("back", "JOIN {owls} Bo")[0] == "OK Owls"
  })
}

test "a phone that was stuck when it was replaced changes nothing once it's freed" {
  with_server(() => {
    owls = register("Owls")
    run_as_host("ASK word 600 1 Capital of Norway? | Oslo")

    // The replies fill the socket, so the server is left with drafts that it has read and not run.
    stuck = dial_from_venue()
    drafts = List.filled_by(2_000, i => "HELLO\nDRAFT 1 {i}\n")
    stuck.add("JOIN {owls} Ann\n{drafts.join("")}")
    for i in 1..20 { join("owl-{i}", owls) }
    shown = send("newcomer", "JOIN {owls} Ann")
    expect shown[0] == "OK Owls" and shown.last() != "DRAFT 1 Ann | 1999"

    var sent = List<u8>()
    while stuck.next() is some(bytes) { sent.extend(bytes) }
    expect sent.ends_with("BYE replaced\n")
    expect receive("newcomer") == []
  })
}

type Ending = hangs_up | hangs_up_mid_line | sends_long_line | leaves_line_unfinished

fn end_connection(phone: Str, ending: Ending) {
  match ending {
    :hangs_up => close(phone)
    :hangs_up_mid_line => {
      _ = exchange(phone, "DRAFT")
      close(phone)
    }
    :sends_long_line => expect send(phone, "x".repeat(5_000)) == ["BYE line_too_long"]
    :leaves_line_unfinished => {
      _ = exchange(phone, "DRAFT")
      wait(61s)
      expect receive(phone) == ["BYE too_slow"]
    }
  }
}

type Team = owls | foxes

// Names with the same `person` differ only in case.
table Label   | text: Str | person: Int {
  ann         | "Ann"     | 0
  ann_shouted | "ANN"     | 0
  zoe         | "Zoë"     | 1
  zoe_shouted | "ZOË"     | 1
  zoe_plain   | "Zoe"     | 2
  anna        | "Anna"    | 3
}

// A phone with no Label has a name that nobody else gives.
type Move = joins(Team, Label?) | joins_without_name(Team) | leaves(Team, pick: u8, Ending)
type Moves = List<Move> where it.size <= 12

data Phone { connection: Text, label: Label? }

// `phones` are those that the team has, with the earliest first.
fn try_joining(edit phones: List<Phone>, phone: Phone, code: Str) {
  line = "JOIN {code} {phone.label?.text else phone.connection}"
  namesake = phones.find_where(
    other => other.label is not none and other.label?.person == phone.label?.person
  )
  if phones.size == 20 and namesake is none {
    expect refusal_of(line) == "team_full"
    return
  }

  expect send(phone.connection, line)[0].starts_with("OK ")
  if phones.size == 20 and namesake is some(at) { expect_replaced(phones.remove(at).connection) }
  phones.push(phone)
}

test "however phones come and go, one gets in exactly if its team has room or its namesake" (
  moves: Moves,
) {
  with_server(() => {
    codes = Team.all.map(team => register(team.name))
    var phones = codes.map(_ => List<Phone>())

    // The Owls start nearly full and end overfull, which shows any place that was lost or made.
    for index, move in [Label.ann, :zoe, :ann_shouted].map(label => Move.joins(:owls, label))
        + List.filled(16, Move.joins(:owls, none))
        + moves
        + List.filled(14, Move.joins(:owls, none))
        + Label.all.map(label => Move.joins(:owls, label)) {
      match move {
        :joins(team, label) => try_joining(
          edit phones[Int(team)],
          Phone { connection: "phone-{index}", label },
          codes[Int(team)],
        )
        :joins_without_name(team) => expect refusal_of("JOIN {codes[Int(team)]}") == "bad_name"
        :leaves(team, pick, ending) => {
          edit own = phones[Int(team)]
          if not own.is_empty() {
            end_connection(own.remove(pick % own.size).connection, ending)
          }
        }
      }
    }

    for phone in phones.flat_map(own => own) {
      expect send(phone.connection, "HELLO") == ["ERR unknown_command"]
    }
  })
}
