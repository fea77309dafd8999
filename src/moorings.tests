// What a taut mooring costs an architect who obeys the prompts. screening.tests has single cases of
// which reading is blamed.
import random
import ./helpers/barge { calm_result, obey, prepared_lines, read, true_swing }
import ./helpers/dialogue { after, obey_with, rejected_steps, send, send_all }
import ./helpers/drawn { begun_with, Excess, expect_true_result, Kilograms, Stack, ToleranceMm }
import ./inclining { Inclining }
import ./readiness { Side }

// ## At the outermost tilts

// She's as far over as she goes once every weight is on one side.
fn outermost_side(ship: Inclining) -> Side? {
  Side.all.first_where(side => ship.deck.weights.all(weight => side.sign * weight.at.units > 0))
}

test "moorings at the outermost tilts cost the readings that they held, and nothing else" (
  port: Stack,
  starboard: Stack,
  tolerance: ToleranceMm,
  excess: Excess,
  seed: u64,
) {
  var taut: List<Side> = each([:starboard], [:port], [:starboard, :port])
  is_port_first = each(false, true)
  slip = each(0.0, 0.45) * F64(tolerance)  // Even rounded, that's under half the tolerance.

  var inclining = begun_with(port, starboard, tolerance)
  var rng = random.new(seed), held = List<Int>()
  if is_port_first { send_all(edit inclining, ["READ 1 500 300", "MOVE s0 5 -5"]) }
  _ = obey_with(edit inclining, (edit ship, prompt) => {
    outermost = outermost_side(ship)

    // The architect misses a taut mooring until it's named as the cause.
    if prompt.contains("once the moorings are slack") { taut.retain(side => side != outermost) }
    var push = 0
    if outermost is some(side) and taut.has(side) {
      push = -side.sign * (5 * tolerance + excess)
      held.push(ship.next_step())
    }

    read(edit ship, push, [slip * F64(rng.between(-1, 1)), slip * F64(rng.between(-1, 1))])
  })

  expect not held.is_empty()
  expect rejected_steps(inclining) == held

  // A millimetre is at most 1 in 64 of what one weight swings the shorter pendulum.
  expect (F64(inclining.finish(shown: none).gm) - 2.5).abs() <= 0.002 + 2.5 * slip / 64.0
}

// Each mooring comes taut at four fifths of the tilt, and so lets a check swing freely.
test "with one weight a side, moorings that hold both tilts cost only repeats" (
  port: Kilograms,
  starboard: Kilograms,
) {
  var inclining = begun_with([port], [starboard], 2)
  var taut: List<Side> = [:starboard, :port], held = List<Int>()
  _ = obey_with(edit inclining, (edit ship, prompt) => {
    outermost = outermost_side(ship)
    if prompt.contains("once the moorings are slack") { taut.retain(side => side != outermost) }
    is_held = outermost is some(side) and taut.has(side)
    if is_held { held.push(ship.next_step()) }
    read(edit ship, if is_held { -true_swing(ship) / 5 } else { 0 })
  })

  expect rejected_steps(inclining) == held
  expect_true_result(edit inclining)
}

test "a mooring that leaves her too little tilt to starboard doesn't keep her from port" {
  var inclining = after(prepared_lines + ["TOLERANCE 10", "BEGIN"])
  _ = obey(edit inclining, [0, 0, -80, -80])
  expect rejected_steps(inclining) == [5, 6]
  expect send(edit inclining, "FINISH") == calm_result
}

// Each mark is within 5 mm of where its pendulum hung, and a mooring took 50 mm off reading 5.
test "nor does such a mooring when slips hide the bend that it made" {
  var inclining = begun_with([5_904, 5_904], [5_904, 7_380], 10)
  send_all(edit inclining, [
    "READ 1 505 295", "MOVE p0 -5 5", "READ 3 575 359", "MOVE p1 -5 5", "READ 5 615 393",
    "MOVE p0 5 -5", "READ 7 575 359", "MOVE p1 5 -5", "READ 9 505 300",
  ])
  _ = obey(edit inclining, [])
  expect rejected_steps(inclining) == [5]
}

// ## At every tilt

type Percent = Int where 1 <= it <= 60

// The moorings may come taut at any move, and this architect only sees to them when told to.
test "moorings that would shorten every swing alike never reach the result" (
  port: Stack,
  starboard: Stack,
  held: Percent,
) {
  var inclining = begun_with(port, starboard, 2)
  send_all(
    edit inclining,
    each(
      List<Text>(),
      ["READ 1 500 300", "MOVE s0 5 -2"],
      ["ABANDON rain", "SURVEYED", "AFLOAT 2 2 1.025 0", "BEGIN"],
    ),
  )
  _ = obey_with(edit inclining, (edit ship, prompt) => {
    swing = true_swing(ship)
    read(edit ship, if prompt.contains("moorings") { 0 } else { -swing * held / 100 })
  })

  expect (F64(inclining.finish(shown: none).gm) - 2.5).abs() <= 0.002
  expect rejected_steps(inclining).is_empty()
}
