// Plays each question twice on the real server, with different secrets, and compares all that the
// Foxes are sent. That covers the code between the proof and the socket.
import server/scenarios { checkpoint, close, wait, write_bytes }
import ../helpers/clients { begin_another_quiz, join, register, run_as_host, send, with_server }

with scenarios

// Each run has one of the first two answers as its solution. The others are a near miss, an answer
// that isn't of the right kind, and none.
table Topic | prompt: Str                                | answers: [Str; 5] {
  word      | "word 60 1 Where?"                         | ["Canberra", "Lima", "Canbera", "12", ""]
  number    | "number 60 1 How many?"                    | ["12", "1,300.5", "12.0", "a dozen", ""]
  order     | "order 60 1 Which came first? | hen | egg" | ["BA", "AB", "b, a", "hen", ""]
}

type Pick = Size where it < 5
type Verb = draft | accept | reject | correct | pause | resume | close | team | join | host

// Where a move has a pair, each run gets one half. If that's none, the Owls do nothing.
type Move =
  | owls_write(picks: [Pick?; 2])
  | foxes_write(Pick)
  | foxes_probe(Verb, number: Pick, Pick)
  | fox_reconnects
  | host_rules(on_open_question: Bool, Pick)
  | host_corrects(on_open_question: Bool, Pick)
  | host_adds_team
  | host_pauses_or_resumes

type Moves = List<Move> where it.size <= 12

// Every move takes this long, so that both runs' countdowns stay in step.
const move_time = 2s

fn bytes_to_fox(line: Str) -> Text { write_bytes("Cy", line, 200ms).bytes().utf8_lossy() }

// A pause has to last whole seconds. Otherwise it could move the ticks to the moment at which the
// phone looks, where the simulator's small delays would decide what it sees.
fn run_between_ticks(move_start_ms: Int, command: Str) {
  wait(Duration.from_ms(move_start_ms - checkpoint().at) + 250ms)
  run_as_host(command)
}

// Returns what the Foxes' phone is sent during each move, while the second question is open.
fn seen_by_fox(run: Size, topic: Topic, moves: [Move]) -> List<Text> {
  (owls, foxes) = (register("Owls"), register("Foxes"))
  join("Ann", owls)
  run_as_host("ASK {topic.prompt} | {topic.answers[0]}")
  expect send("Ann", "DRAFT 1 {topic.answers[1]}").has("OK")
  run_as_host("CLOSE 1")

  var seen: List<Text> = [bytes_to_fox("JOIN {foxes} Cy\n")], due = checkpoint().at
  run_as_host("ASK {topic.prompt} | {topic.answers[run]}")
  var is_paused = false
  for index, move in moves {
    var line = ""
    match move {
      :owls_write(picks) => if picks[run] is some(pick) {
        reply = if is_paused { "ERR paused" } else { "OK" }
        expect send("Ann", "DRAFT 2 {topic.answers[pick]}").has(reply)
      }
      :foxes_write(pick) => line = "DRAFT 2 {topic.answers[pick]}\n"
      :foxes_probe(verb, number, pick) => line = "{verb.name} {number} {topic.answers[pick]}\n"
      :fox_reconnects => {
        close("Cy")
        line = "JOIN {foxes} Cy\n"
      }
      :host_rules(on_open_question, pick) => {
        _ = send("host", "ACCEPT {if on_open_question { 2 } else { 1 }} {topic.answers[pick]}")
      }
      :host_corrects(on_open_question, pick) => {
        _ = send("host", "CORRECT {if on_open_question { 2 } else { 1 }} {topic.answers[pick]}")
      }
      :host_adds_team => run_as_host("TEAM Team {index}")
      :host_pauses_or_resumes => {
        run_between_ticks(due, if is_paused { "RESUME 2" } else { "PAUSE 2" })
        is_paused = not is_paused
      }
    }

    due += move_time.ms()
    wait(Duration.from_ms(due - checkpoint().at) - 500ms)
    seen.push(bytes_to_fox(line))
  }

  run_between_ticks(due, "RESUME 2")
  seen + [bytes_to_fox("DRAFT 2 {topic.answers[0]}\n")]
}

fn expect_no_leak(topic: Topic, moves: [Move]) {
  with_server(() => {
    seen = seen_by_fox(0, topic, moves)
    expect seen.join("").contains("OK\nDRAFT 2 Cy | {topic.answers[0]}\n")

    for connection in ["host", "Ann", "Cy"] { close(connection) }
    begin_another_quiz()
    expect seen == seen_by_fox(1, topic, moves)
  })
}

test "a team is sent the same bytes whatever the secrets are" (topic: Topic, moves: Moves) {
  expect_no_leak(topic, moves)
}

test "a team can't test a guess against the solution or a rival's draft by any command" {
  (topic, verb) = (each(Topic.all), each(Verb.all))
  probes = List.filled_by(5, pick => Move.foxes_probe(verb, 2, pick))
  expect_no_leak(topic, [Move.owls_write([2, none])] + probes + [:fox_reconnects])
}

// Returns every line that the Foxes are sent while a question is open, as they probe it.
fn sent_to_foxes(question: Str, owls_answer: Str) -> List<Text> {
  (owls, foxes) = (register("Owls"), register("Foxes"))
  join("Ann", owls)
  join("Cy", foxes)
  run_as_host("ASK {question}")
  expect send("Ann", "DRAFT 1 {owls_answer}").has("OK")

  probes = ["DRAFT 1 Lima", "DRAFT 1 12", "DRAFT 1 BA", "DRAFT 1", "ACCEPT 1 Lima", "JOIN x Cy"]
  probes.flat_map(probe => send("Cy", probe)) + send("Ed", "JOIN {foxes} Ed")
}

test "a team is sent the same lines whatever the solution is, and whatever its rival writes" {
  (prompt, one, other) = each(
    ("word 30 1 Where?", "Lima", "Quito"),
    ("number 30 1 How many?", "12", "13"),
    ("order 30 1 Which came first? | hen | egg", "BA", "AB"),
  )
  with_server(() => {
    lines = sent_to_foxes("{prompt} | {one}", owls_answer: one)
    expect lines.has("DRAFT 1 Cy | Lima")

    for connection in ["host", "Ann", "Cy", "Ed"] { close(connection) }
    begin_another_quiz()
    expect lines == sent_to_foxes("{prompt} | {other}", owls_answer: "")
  })
}
