// Which moves the prompts ask for, and that they lead to a result.
import ./helpers/barge {
  calm_result, inclined, lines_but_weights, obey, prepared_lines, read, read_largest_tilts,
  true_swing,
}
import ./helpers/dialogue {
  after, arrange, follow_prompts, is_read_both_ways, next_prompt, rejected_steps, send, send_all,
}
import ./helpers/drawn {
  AnyMillimetres, Assortment, begun_with, expect_true_result, Stack, ToleranceMm,
}
import ./helpers/example
import ./hull { Particulars }
import ./inclining { Inclining }
import ./units { Metres, Position }

// ## The usual pattern

test "on a calm day it leads through the usual eight moves" {
  var inclining = after(prepared_lines + ["BEGIN"])
  expect obey(edit inclining, []).join(", ")
    == "a 5.000, b 5.000, a -5.000, b -5.000, c -5.000, d -5.000, c 5.000, d 5.000"
  expect inclining.logbook.readings.size == 9
}

test "with two or more like weights a side, a calm day takes only whole moves, out and back" (
  port: Stack,
  starboard: Stack,
) {
  var expected = List<Text>()
  for (prefix, count, places) in [
    ("p", port.size, ["5.000", "-5.000"]),
    ("s", starboard.size, ["-5.000", "5.000"]),
  ] {
    for place in places {
      expected += List.filled_by(count, i => "{prefix}{i} {place}")
    }
  }

  var inclining = begun_with(port, starboard, 2)
  expect obey(edit inclining, []) == expected
}

test "a lone weight stops on the centerline on its way out" {
  var inclining = example.with_a_and_c("7.38", "7.38")
  expect obey(edit inclining, []).join(", ")
    == "a 0.000, a 5.000, a -5.000, c 0.000, c -5.000, c 5.000"
  expect rejected_steps(inclining).is_empty()
  expect send(edit inclining, "FINISH") == example.two_weights_result
}

test "whatever the weights, obeying the prompts on a calm day gives the result" (
  weights: Assortment,
) {
  var inclining = weights.begun()
  _ = obey(edit inclining, [])
  expect rejected_steps(inclining).is_empty()
  expect_true_result(edit inclining)
}

type Push = Int where -200 <= it <= 200

test "the guide never runs out of moves before she has been read both ways" (
  port: Stack,
  starboard: Stack,
  tolerance: ToleranceMm,
  pushes: [Push; 9],
) {
  var inclining = begun_with(port, starboard, tolerance)
  stiffness = each(1, 4)
  _ = follow_prompts(edit inclining, (edit ship, _) => {
    swing = true_swing(ship)
    push = pushes.get(ship.logbook.readings.size) else 0
    read(edit ship, swing / stiffness - swing + push)
  })

  expect is_read_both_ways(inclining) or not next_prompt(inclining).starts_with("MOVE <weight>")
}

// ## After moves of the architect's own

test "it leads home from moves of the architect's own" {
  var inclining = inclined([0])
  send_all(edit inclining, ["MOVE d 5 -2", "MOVE a -5 {each(-6, 0, 2, 6)}"])
  _ = obey(edit inclining, [])
  expect send(edit inclining, "FINISH") == calm_result
}

// Which weight goes where, and whether she's read there.
type OwnMoves = List<(u8, AnyMillimetres, Bool)> where it.size <= 6

test "whatever the weights, and whatever moves came first, the prompts lead to the result" (
  weights: Assortment,
  own_moves: OwnMoves,
) {
  var inclining = weights.begun()
  _ = read(edit inclining)
  for (which, place, is_read) in own_moves {
    weight = inclining.deck.weights[Int(which) % inclining.deck.weights.size]
    _ = send(edit inclining, "MOVE {weight.name} {weight.at} {Metres.units(place)}")
    if is_read { _ = read(edit inclining) }
  }

  if each(false, true) { read_largest_tilts(edit inclining) }
  _ = obey(edit inclining, [])
  expect rejected_steps(inclining).is_empty()
  expect_true_result(edit inclining)
}

test "after one tilt each way, it leads to each check and then home" {
  var inclining = example.with_a_and_c("7.38", "7.38")
  send_all(edit inclining, example.one_tilt_each_way("600 380", "400 220"))
  expect next_prompt(inclining) == "MOVE a -5.000 0.000 to check reading 3"
  expect obey(edit inclining, []).join(", ") == "a 0.000, a -5.000, c 0.000, c 5.000"
  expect send(edit inclining, "FINISH") == example.two_weights_result
}

test "a check may take several weights, if they all crossed between two readings" {
  var inclining = begun_with(List.filled(4, 7_380), List.filled(4, 7_380), 2)
  _ = read(edit inclining)
  read_largest_tilts(edit inclining)
  expect obey(edit inclining, []).join(", ")
    == "p0 5.000, p1 5.000, p0 -5.000, p1 -5.000, s0 -5.000, s1 -5.000, s0 5.000, s1 5.000"
}

test "where coming home gives the check, it asks for no other move" {
  var inclining = inclined([0])
  send_all(edit inclining, ["MOVE a -5 5", "MOVE b -5 5"])
  expect obey(edit inclining, []).join(", ")
    == "a -5.000, b -5.000, c -5.000, d -5.000, c 5.000, d 5.000"
}

// ## Checks that are hard to place

// Each weight starts on the centerline, and she has been read with the first at these places.
fn tilted_by_first_of(tonnes: [Int], places: [Metres]) -> Inclining {
  var lines = lines_but_weights()
  for i, mass in tonnes { lines.push("WEIGHT w{i} {mass} 30 0 4.5") }
  var inclining = after(lines + ["TOLERANCE 0.1", "BEGIN", "READ 1 500 300"])
  for place in places {
    arrange(edit inclining, [Position(place)])
    _ = read(edit inclining)
  }

  inclining
}

// An earlier version accepted a HULL that was too narrow for the readings, and may have saved one.
fn narrow_as_saved(edit inclining: Inclining) {
  expect send(edit inclining, "HULL 60 3 1.025").starts_with("ERR implausible")
  inclining.hull_to_edit().set_particulars(Particulars { length: 60, breadth: 3, density: 1.025 })
}

test "a check stays on the deck when the hull has been corrected to a narrower one" {
  var inclining = tilted_by_first_of([5, 5], [6, -6, 0])
  narrow_as_saved(edit inclining)
  expect obey(edit inclining, []).join(", ")
    == "w0 1.500, w1 1.500, w0 0.000, w1 0.000, w0 -1.500, w1 -1.500, w0 0.000, w1 0.000"
}

test "a tilt from one millimetre's travel is checked by way of a larger one" {
  var inclining = tilted_by_first_of([1_107], [0.001, -0.001, 0])
  expect obey(edit inclining, []).join(", ") == "w0 0.002, w0 0.000, w0 -0.002, w0 0.000"
}

test "where no move on the deck would give a check, it says what's wanting" {
  var inclining = tilted_by_first_of([5], [6, -6, 0])
  narrow_as_saved(edit inclining)
  expect next_prompt(inclining)
    .starts_with("MOVE <weight> <from-TCG> <to-TCG> and READ, since no counted reading checks")
}

test "with a saved hull that's too narrow, a prompt may name a move over the side until it's widened" {
  var inclining = example.through("READ 5")
  narrow_as_saved(edit inclining)
  if each(false, true) { send_all(edit inclining, ["ABANDON rain"]) }
  expect next_prompt(inclining) == "MOVE a 5.000 -5.000"
  expect send(edit inclining, "MOVE a 5 -5").starts_with("ERR implausible")
  send_all(edit inclining, ["HULL 60 12 1.025", "MOVE a 5 -5"])
}
