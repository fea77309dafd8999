import ./barge { after, prepared_lines, send }

test "a weight moves only from where it stands" {
  var inclining = after(prepared_lines + ["BEGIN", "READ 1 500 300"])
  expect send(edit inclining, "MOVE a 5 -5") == "ERR elsewhere a stands at -5.000 m, not at 5.000 m"
  expect send(edit inclining, "MOVE a -5 5")
    == "OK step 2: a stands at 5.000 m; the shifted moment is 73.800 t.m"
  expect send(edit inclining, "MOVE a -5 5") == "ERR elsewhere a stands at 5.000 m, not at -5.000 m"
  expect send(edit inclining, "MOVE a 5.001 0").starts_with("ERR elsewhere")
  expect send(edit inclining, "MOVE c 5 -6")
    == "OK step 3: c stands at -6.000 m; the shifted moment is -7.380 t.m"
  expect inclining.deck.arrangement() == [5, -5, -6, 5]
}

test "a move has to take a known weight to another place on the deck" {
  var inclining = after(prepared_lines + ["BEGIN", "READ 1 500 300"])
  expect send(edit inclining, "MOVE e -5 5") == "ERR missing there's no weight called e"
  expect send(edit inclining, "MOVE a -5 -5") == "ERR usage a is at -5.000 m already"
  expect send(edit inclining, "MOVE a -5 {each("6.001", "-50")}").starts_with("ERR implausible")
}

test "weights are told apart by name, and start on the deck" {
  var inclining = after(prepared_lines)
  expect send(edit inclining, "WEIGHT A 1 30 0 4").starts_with("ERR exists")
  expect send(edit inclining, "WEIGHT e 1 30 7 4").starts_with("ERR implausible")
  expect send(edit inclining, "DROP WEIGHT b") == "OK dropped the weight b"
  expect inclining.deck.arrangement() == [-5, 5, 5]
}
