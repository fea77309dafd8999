import ./helpers/barge { prepared_lines }
import ./helpers/dialogue { after, send, send_all }

test "a weight moves only from where it stands" {
  var inclining = after(prepared_lines + ["BEGIN", "READ 1 500 300"])
  expect send(edit inclining, "MOVE a 5 -5") == "ERR elsewhere a stands at -5.000 m, not at 5.000 m"
  expect send(edit inclining, "MOVE a -5 5")
    == "OK step 2: a stands at 5.000 m; the shifted moment is 73.800 t.m"
  expect send(edit inclining, "MOVE a -5 5") == "ERR elsewhere a stands at 5.000 m, not at -5.000 m"
  expect send(edit inclining, "MOVE a 5.001 0").starts_with("ERR elsewhere")
  expect send(edit inclining, "MOVE c 5 -6")
    == "OK step 3: c stands at -6.000 m; the shifted moment is -7.380 t.m"
  expect inclining.deck.arrangement() == [5, -5, -6, 5]
}

test "a move has to take a known weight to another place on the deck" {
  var inclining = after(prepared_lines + ["BEGIN", "READ 1 500 300"])
  expect send(edit inclining, "MOVE e -5 5") == "ERR missing there's no weight called e"
  expect send(edit inclining, "MOVE a -5 -5") == "ERR usage a is at -5.000 m already"
  expect send(edit inclining, "MOVE a -5 {each("6.001", "-50")}").starts_with("ERR implausible")
}

test "weights are told apart by name, and start on the deck" {
  var inclining = after(prepared_lines)
  expect send(edit inclining, "WEIGHT A 1 30 0 4").starts_with("ERR exists")
  expect send(edit inclining, "WEIGHT e 1 30 7 4").starts_with("ERR implausible")
  expect send(edit inclining, "DROP WEIGHT b") == "OK dropped the weight b"
  expect inclining.deck.arrangement() == [-5, 5, 5]
}

test "a correction to the hull can't leave a weight over the side, or with no way home" {
  var inclining = after(prepared_lines)
  refusal = "ERR implausible -5.000 m is over the side of a hull that's 9.999 m wide"
  expect send(edit inclining, "HULL 60 9.999 1.025") == refusal

  send_all(edit inclining, ["BEGIN", "READ 1 500 300", "MOVE a -5 6"])
  expect send(edit inclining, "HULL 60 11 1.025")
    == "ERR implausible 6.000 m is over the side of a hull that's 11.000 m wide"

  send_all(edit inclining, ["MOVE a 6 0", "MOVE b -5 0", "MOVE c 5 0", "MOVE d 5 0"])
  expect send(edit inclining, "HULL 60 9.999 1.025") == refusal
  send_all(edit inclining, ["HULL 60 10 1.025", "MOVE a 0 -5"])
}
