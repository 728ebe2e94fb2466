fn outcome(line: Str) -> Str {
  _ = parse_host_command(line) catch refusal { return refusal.name }
  "ok"
}

test outcome {
  "ask WORD 86400 1000 Why? | because"      => "ok"
  "ASK word 30 1 Why?"                      => "bad_question"
  "ASK word 30 1 | because"                 => "bad_question"
  "ASK essay 30 1 Why? | because"           => "bad_question"
  "ASK word 0 1 Why? | because"             => "bad_seconds"
  "ASK word 86401 1 Why? | because"         => "bad_seconds"
  "ASK word 30 0 Why? | because"            => "bad_points"
  "ASK word 30 Why not? | because"          => "bad_points"
  "ASK word 30 1 Why? | because |"          => "bad_solution"
  "ASK word 30 1 Why? |a|b|c|d|e|f|g|h|i|j" => "ok"
  "ASK word 30 1 Why? |a|b|c|d|e|f|g|h|i|j|k" => "bad_solution"
  "ASK number 30 1 How high? | 8,849 | 0.5" => "ok"
  "ASK number 30 1 How high? | very"        => "bad_solution"
  "ASK number 30 1 How high? | 8849 | -1"   => "bad_solution"
  "ASK number 30 1 How high? | 1 | 2 | 3"   => "bad_solution"
  "ASK order 30 1 Sort | two | one | BA"    => "ok"
  "ASK order 30 1 Sort | two | one"         => "bad_solution"
  "ASK order 30 1 Sort | two | one | BB"    => "bad_solution"
  "ASK order 30 1 Sort | two | | BA"        => "bad_solution"
  "ASK order 30 1 Sort | A"                 => "bad_solution"
  "ASK order 30 1 Sort | one | A"           => "bad_solution"
  "CLOSE"                                   => "no_such_question"
  "TEAM Either | Or"                        => "bad_name"
  ""                                        => "unknown_command"
}

expect parse_host_command([0xff]) fails :bad_text
expect outcome("ASK order 30 1 Sort {"| item ".repeat(27)}| {ordering.letters}") == "bad_solution"
