import ./barge { after, calm, calm_result, inclined, prepared_lines, read, send, send_all }

test "there's no result at any point before the last reading" {
  var inclining = inclined(calm[..each(0..9)])
  expect send(edit inclining, "FINISH").starts_with("ERR early")
}

test "one side isn't enough" {
  var inclining = inclined(calm[..5])
  expect send(edit inclining, "FINISH")
    == "ERR early no counted reading has every pendulum 20.0 mm or more to port of upright"
}

test "a move that wasn't read, or that barely tilts her, isn't a tilt" {
  var inclining = inclined(calm[..5])
  send_all(edit inclining, ["MOVE c 5 -5", "MOVE c -5 2.6"])
  _ = read(edit inclining)  // The fore pendulum swings 24 mm, and the aft one 19.2 mm.
  send_all(edit inclining, ["MOVE c 2.6 5"])
  _ = read(edit inclining)
  expect send(edit inclining, "FINISH").ends_with("to port of upright")

  send_all(edit inclining, ["MOVE c 5 2.5"])
  _ = read(edit inclining)
  send_all(edit inclining, ["MOVE c 2.5 5"])
  _ = read(edit inclining)
  expect send(edit inclining, "FINISH") == calm_result
}

test "pendulums that don't move, or that swing the wrong way, show no tilt" {
  swing = each(0, -100)
  var inclining = after(
    prepared_lines + [
      "BEGIN",
      "READ 1 0 0",
      "MOVE a -5 5",
      "READ 3 {swing} {swing}",
      "MOVE a 5 -5",
      "MOVE c 5 -5",
      "READ 6 {-swing} {-swing}",
      "MOVE c -5 5",
      "READ 8 0 0",
    ]
  )
  expect send(edit inclining, "FINISH").ends_with("to starboard of upright")
}

test "every weight has to be back in its own place, and the pendulums read there" {
  var inclining = inclined(calm)
  send_all(edit inclining, ["MOVE a -5 5", "MOVE c 5 -5"])
  _ = read(edit inclining)
  expect send(edit inclining, "FINISH")
    == "ERR early the weights aren't all back where they started"

  send_all(edit inclining, ["MOVE a 5 -5", "MOVE c -5 5"])
  expect send(edit inclining, "FINISH").ends_with("since the weights came back")

  _ = read(edit inclining)
  send_all(edit inclining, ["MOVE a -5 5", "MOVE a 5 -5"])
  expect send(edit inclining, "FINISH").ends_with("since the weights came back")
}

test "a rejected reading has to be repeated, and then plays no part" {
  var inclining = inclined([0, 40, 0, 0, 0, 0, 0, 0, 0])
  expect send(edit inclining, "FINISH")
    == "ERR early reading 3 was rejected, and hasn't been repeated"

  send_all(edit inclining, ["MOVE a -5 5"])
  _ = read(edit inclining)
  send_all(edit inclining, ["MOVE a 5 -5"])
  _ = read(edit inclining)
  expect send(edit inclining, "FINISH") == calm_result
}

test "readings that are scattered all over give no result" {
  var inclining = inclined([0, 31, -17, -45, 22, 60, 9, -38, -11])
  expect send(edit inclining, "FINISH") == "ERR early the readings aren't on one line"
}

test "a pendulum of the wrong length holds up the result until it's corrected" {
  var inclining = inclined(calm)
  send_all(edit inclining, ["PENDULUM aft 4.4"])
  expect send(edit inclining, "FINISH").ends_with("check their lengths")
  send_all(edit inclining, ["PENDULUM aft 4"])
  expect send(edit inclining, "FINISH") == calm_result
}
