import ./barge { after, prepared_lines, send }

test "the moves begin only when everything is prepared" {
  for (left_out, reply) in [
    ("AFLOAT", "enter the drafts with AFLOAT first"),
    ("SURVEYED", "end the survey with SURVEYED first"),
    ("WEIGHT", "enter a WEIGHT first"),
    ("PENDULUM", "enter a PENDULUM first"),
  ] {
    var inclining = after(prepared_lines.filter(line => not line.starts_with(left_out)))
    expect send(edit inclining, "BEGIN") == "ERR early {reply}"
    expect send(edit inclining, "MOVE a -5 5") == "ERR early BEGIN the moves first"
  }
}

test "once the moves have begun, the weights and the set of pendulums are fixed" {
  var inclining = after(prepared_lines + ["BEGIN"])
  for line in [
    "BEGIN", "WEIGHT e 1 30 0 4", "DROP WEIGHT a", "PENDULUM mid 3", "DROP PENDULUM aft",
    "TOLERANCE 9",
  ] {
    expect send(edit inclining, line).starts_with("ERR late")
  }

  for line in ["PENDULUM aft 4.1", "AFLOAT 2.1 2 1.02 0", "REMOVE ladder 0.1 3 0 4"] {
    expect send(edit inclining, line).starts_with("OK")
  }
}
