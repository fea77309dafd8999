import random
import ./helpers/barge {
  calm, calm_result, inclined, obey, prepared_lines, read, table_lines, true_swing,
}
import ./helpers/dialogue {
  after, follow_prompts, next_prompt, obey_with, rejected_steps, send, send_all,
}
import ./helpers/example
import ./hull { Particulars }
import ./units

test "the guide asks for the table, the survey, the weights and the pendulums in turn" {
  var inclining = after([]), asked = List<Text>()
  for line in prepared_lines + ["BEGIN"] {
    asked.push(next_prompt(inclining).cut(' ').0)
    send_all(edit inclining, [line])
  }

  asked.dedup()
  expect asked == ["HULL", "ROW", "AFLOAT", "REMOVE", "WEIGHT", "PENDULUM", "BEGIN"]
}

test "on a calm day it leads through the usual eight moves" {
  var inclining = after(prepared_lines + ["BEGIN"])
  expect obey(edit inclining, []).join(", ")
    == "a 5.000, b 5.000, a -5.000, b -5.000, c -5.000, d -5.000, c 5.000, d 5.000"
  expect inclining.logbook.readings.size == 9
}

test "whichever two readings gusts spoil, obeying the guide gives the calm day's result" {
  var pushes = List.filled(11, 0)
  pushes[each(0..10)] = 37
  pushes[each(0..11)] = each(-23, 61)

  var inclining = after(prepared_lines + ["BEGIN"])
  _ = obey(edit inclining, pushes)
  expect send(edit inclining, "FINISH") == calm_result
}

test "it leads home from moves of the architect's own" {
  var inclining = inclined([0])
  send_all(edit inclining, ["MOVE d 5 -2", "MOVE a -5 {each(-6, 0, 2, 6)}"])
  _ = obey(edit inclining, [])
  expect send(edit inclining, "FINISH") == calm_result
}

test "it says what to put right before a repeat, and what to do if that fails too" {
  var inclining = inclined([0, 0, 0, 0, 0, 0, 20])
  expect next_prompt(inclining)
    == "READ 14 <fore> <aft> to repeat reading 13, once the moorings are slack"
  _ = read(edit inclining, 20)
  expect next_prompt(inclining).contains("to repeat reading 14, once the moorings are slack; ")
  expect next_prompt(inclining).ends_with("STRIKE those")
}

test "when a repeat is rejected as wind too, it names the wind, the moorings and STRIKE" {
  var inclining = example.begun_with_b("7.011")
  send_all(edit inclining, [
    "READ 1 500 300", "MOVE a -5 5", "READ 3 600 380", "MOVE b -5 5", "READ 5 695 456",
    "MOVE a 5 -5",
  ])
  expect send(edit inclining, "READ 7 607 385.6").contains("reading 7 is rejected; wind suspected")
  expect next_prompt(inclining)
    == "READ 8 <fore> <aft> to repeat reading 7, once the wind has settled"

  expect send(edit inclining, "READ 8 607 385.6").contains("reading 8 is rejected; wind suspected")
  expect next_prompt(inclining)
    == "READ 9 <fore> <aft> to repeat reading 8, after checking both the wind and the moorings; "
      + "if it's the earlier readings that were wrong, STRIKE those"

  expect send(edit inclining, "READ 9 595 376") == "OK reading 9 is recorded"
  expect rejected_steps(inclining) == [7, 8]
}

test "after a wind that drops for good, striking the windy readings leads to a result" {
  var inclining = inclined([30, 30, 30, 30, 0])
  for step in [1, 3, 5, 7] { send_all(edit inclining, ["STRIKE {step} wind on the beam"]) }
  _ = obey(edit inclining, [])
  expect send(edit inclining, "FINISH") == calm_result
}

test "a mooring that leaves her too little tilt to starboard doesn't keep her from port" {
  var inclining = after(prepared_lines + ["TOLERANCE 10", "BEGIN"])
  _ = obey(edit inclining, [0, 0, -80, -80])
  expect rejected_steps(inclining) == [5, 6]
  expect send(edit inclining, "FINISH") == calm_result
}

// Each mark is within 5 mm of where its pendulum hung, and a mooring took 50 mm off reading 5.
test "nor does such a mooring when slips hide the bend that it made" {
  var inclining = begun_with([5_904, 5_904], [5_904, 7_380], 10)
  send_all(edit inclining, [
    "READ 1 505 295", "MOVE p0 -5 5", "READ 3 575 359", "MOVE p1 -5 5", "READ 5 615 393",
    "MOVE p0 5 -5", "READ 7 575 359", "MOVE p1 5 -5", "READ 9 505 300",
  ])
  _ = obey(edit inclining, [])
  expect rejected_steps(inclining) == [5]
}

test "where it has no move to offer, it says what's wanting" {
  central = prepared_lines.filter(line => not line.starts_with("WEIGHT"))
    + ["WEIGHT a 7.38 30 0 4", "BEGIN", "READ 1 0 0"]
  expect next_prompt(after(central)).starts_with("MOVE <weight> <from-TCG> <to-TCG> to starboard")
  expect next_prompt(inclined([0, 31, -17, -45, 22, 60, 9, -38, -11]))
    .ends_with("aren't on one line")

  var inclining = inclined(calm)
  send_all(edit inclining, ["PENDULUM aft 3"])
  expect next_prompt(inclining).ends_with("check their lengths")
  send_all(edit inclining, ["DROP ROW 1.5", "DROP ROW 2", "ROW 3 2214 5.5 30 30 36.9"])
  expect next_prompt(inclining)
    == "ROW or AFLOAT, since the table needs a ROW on each side of 2.000 m"
}

// ## Any weights

// The masses on one side of the deck, in kilograms. They differ by up to a fifth.
type Kilograms = Int where 5_904 <= it <= 7_380
type Stack = List<Kilograms> where 2 <= it.size <= 4

// With the widest tolerance, it takes two weights to tilt her far enough.
type ToleranceMm = Int where 2 <= it <= 10

// How much more than five times the tolerance a reading is spoiled by, in millimetres.
type Excess = Int where 0 <= it <= 70

fn weight_lines(port: [Kilograms], starboard: [Kilograms]) -> List<Text> {
  var lines = List<Text>()
  for i, mass in port {
    lines.push("WEIGHT p{i} {units.Tonnes.units(mass)} 30 -5 4.5")
  }

  for i, mass in starboard {
    lines.push("WEIGHT s{i} {units.Tonnes.units(mass)} 30 5 4.5")
  }

  lines
}

fn begun_with(port: [Kilograms], starboard: [Kilograms], tolerance: ToleranceMm) -> Inclining {
  others = prepared_lines.filter(line => not line.starts_with("WEIGHT"))
  after(others + weight_lines(port, starboard) + ["TOLERANCE {tolerance}", "BEGIN"])
}

test "moorings at the outermost tilts cost the readings that they held, and nothing else" (
  port: Stack,
  starboard: Stack,
  tolerance: ToleranceMm,
  excess: Excess,
  seed: u64,
) {
  var taut: List<Side> = each([:starboard], [:port], [:starboard, :port])
  is_port_first = each(false, true)
  slip = each(0.0, 0.45) * F64(tolerance)  // Even rounded, that's under half the tolerance.

  var inclining = begun_with(port, starboard, tolerance)
  var rng = random.new(seed), held = List<Int>()
  if is_port_first { send_all(edit inclining, ["READ 1 500 300", "MOVE s0 5 -5"]) }
  _ = obey_with(edit inclining, (edit ship, prompt) => {
    // She's as far over as she goes once every weight is on one side.
    weights = ship.deck.weights
    outermost = Side.all.first_where(side => weights.all(weight => side.sign * weight.at.units > 0))

    // The architect misses a taut mooring until it's named as the cause.
    if prompt.contains("once the moorings are slack") { taut.retain(side => side != outermost) }
    var push = 0
    if outermost is some(side) and taut.has(side) {
      push = -side.sign * (5 * tolerance + excess)
      held.push(ship.next_step())
    }

    read(edit ship, push, [slip * F64(rng.between(-1, 1)), slip * F64(rng.between(-1, 1))])
  })

  expect not held.is_empty()
  expect rejected_steps(inclining) == held

  // A millimetre is at most 1 in 64 of what one weight swings the shorter pendulum.
  expect (F64(inclining.finish().gm) - 2.5).abs() <= 0.002 + 2.5 * slip / 64.0
}

test "a gust costs the reading that it spoiled, and nothing else" (
  port: Stack,
  starboard: Stack,
  tolerance: ToleranceMm,
  excess: Excess,
  when: u8,
) {
  usual_readings = 2 * (port.size + starboard.size) + 1
  spoiled = Int(when) % usual_readings
  var pushes = List.filled(usual_readings, 0)
  pushes[spoiled] = each(-1, 1) * (5 * tolerance + excess)

  var inclining = begun_with(port, starboard, tolerance)
  _ = obey(edit inclining, pushes)
  expect rejected_steps(inclining) == [inclining.logbook.readings[spoiled].step]
  expect (F64(inclining.finish().gm) - 2.5).abs() <= 0.002
}

test "a gust's reading is rejected even if the others are out by almost half the tolerance" (
  port: Stack,
  starboard: Stack,
  tolerance: ToleranceMm,
  excess: Excess,
  when: u8,
  seed: u64,
) {
  spoiled = Int(when) % (2 * (port.size + starboard.size) + 1)
  gust = Gust { spoiled, push: each(-1, 1) * (6 * tolerance + excess), slip: 0.45 * F64(tolerance) }
  var inclining = begun_with(port, starboard, tolerance), rng = random.new(seed)
  _ = obey_with(edit inclining, (edit ship, _) => gust.read(edit ship, edit rng))
  expect not inclining.logbook.readings[spoiled].counts()
}

// One reading, counted from 0, is pushed by some millimetres. Any may be misread by the slip.
data Gust { spoiled: Int, push: Int, slip: F64 }

fn Gust.read(self, edit ship: Inclining, edit rng: random.Rng) -> Text {
  push = if ship.logbook.readings.size == @spoiled { @push } else { 0 }
  read(edit ship, push, [@slip * F64(rng.between(-1, 1)), @slip * F64(rng.between(-1, 1))])
}

test "with two or more like weights a side, a calm day takes only whole moves, out and back" (
  port: Stack,
  starboard: Stack,
) {
  var expected = List<Text>()
  for (prefix, count, places) in [
    ("p", port.size, ["5.000", "-5.000"]),
    ("s", starboard.size, ["-5.000", "5.000"]),
  ] {
    for place in places {
      expected += List.filled_by(count, i => "{prefix}{i} {place}")
    }
  }

  var inclining = begun_with(port, starboard, 2)
  expect obey(edit inclining, []) == expected
}

// ## One weight on a side

test "a lone weight stops on the centerline on its way out" {
  var inclining = example.begun_with_a_and_c("7.38", "7.38")
  expect obey(edit inclining, []).join(", ")
    == "a 0.000, a 5.000, a -5.000, c 0.000, c -5.000, c 5.000"
  expect rejected_steps(inclining).is_empty()
  expect send(edit inclining, "FINISH") == example.two_weights_result
}

test "with one weight a side, a gust at a tilt holds up the result until that tilt is read again" {
  var inclining = begun_with([7_380], [7_380], 2)
  send_all(edit inclining, [
    "READ 1 500 300", "MOVE p0 -5 5", "READ 3 620 396", "MOVE p0 5 -5", "READ 5 500 300",
    "MOVE s0 5 -5", "READ 7 400 220", "READ 8 400 220", "MOVE s0 -5 5", "READ 10 500 300",
  ])
  expect rejected_steps(inclining).is_empty()
  expect send(edit inclining, "FINISH") == "ERR early the readings aren't on one line"

  // However often the other tilt is read, that doesn't show which of the two is wrong.
  send_all(edit inclining, ["MOVE s0 5 -5"])
  for _ in 0..10 {
    expect read(edit inclining).ends_with("too soon to tell which is wrong")
  }

  send_all(edit inclining, ["MOVE s0 -5 5"])
  _ = read(edit inclining)
  expect send(edit inclining, "FINISH") == "ERR early the readings aren't on one line"

  send_all(edit inclining, ["MOVE p0 -5 5"])
  expect read(edit inclining)
    .ends_with("reading 3 is rejected; wind suspected: fore hung 20.0 mm to starboard of the line")
  _ = obey(edit inclining, [])
  expect rejected_steps(inclining) == [3]
  expect inclining.finish().gm == 2.5
}

test "a gust that all but cancels the first tilt is rejected once she has been read to port too" {
  var inclining = begun_with([7_380], [7_380], 2)
  send_all(edit inclining, [
    "READ 1 500 300", "MOVE p0 -5 5", "READ 3 510 308", "MOVE p0 5 -5", "READ 5 500 300",
  ])
  expect send(edit inclining, "FINISH").ends_with("to starboard of upright")

  send_all(edit inclining, ["MOVE p0 -5 5"])
  expect read(edit inclining).ends_with("too soon to tell which is wrong")
  _ = obey(edit inclining, [])
  expect rejected_steps(inclining) == [3]
  expect inclining.finish().gm == 2.5
}

// With a wider tolerance, one weight may not tilt her far enough on the calmest day.
type NarrowToleranceMm = Int where 2 <= it <= 5

fn is_read_both_ways(inclining: Inclining) -> Bool {
  Side.all.all(side => inclining.logbook.readings.any(taken => side.sign * taken.moment > 0))
}

fn arrange(edit inclining: Inclining, places: [units.Position]) {
  for i, place in places {
    weight = inclining.deck.weights[i]
    if weight.at != place {
      send_all(edit inclining, ["MOVE {weight.name} {weight.at} {place}"])
    }
  }
}

test "with one weight on a side, there's no result while a gust's reading counts" (
  single: Kilograms,
  others: Stack,
  tolerance: NarrowToleranceMm,
  excess: Excess,
  when: u8,
  seed: u64,
) {
  one: List<Kilograms> = [single]
  (port, starboard) = each((one, copy others[..1]), (one, others), (others, one))
  (times, slip) = each((5, 0.0), (6, 0.45 * F64(tolerance)))
  is_hasty = each(false, true)
  stops = if is_hasty { 0 } else { [port.size, starboard.size].count(size => size == 1) }
  spoiled = Int(when) % (2 * (port.size + starboard.size) + stops + 1)
  gust = Gust { spoiled, push: each(-1, 1) * (times * tolerance + excess), slip }

  var inclining = begun_with(port, starboard, tolerance), rng = random.new(seed)
  _ = follow_prompts(
    edit inclining,
    (edit ship, _) => gust.read(edit ship, edit rng),
    is_hasty: is_hasty,
  )
  if inclining.logbook.readings[spoiled].counts() {
    expect is_hasty
    expect rejected_steps(inclining).is_empty()
    expect send(edit inclining, "FINISH").starts_with("ERR early")

    arrange(edit inclining, copy inclining.logbook.readings[spoiled].arrangement)
    _ = gust.read(edit inclining, edit rng)
    expect inclining.logbook.readings[spoiled].counts() != is_read_both_ways(inclining)
  }

  _ = obey_with(edit inclining, (edit ship, _) => gust.read(edit ship, edit rng))
  expect not inclining.logbook.readings[spoiled].counts()
  gm = inclining.finish().gm

  // Slips may cost a sound reading too, and make GM less exact.
  if slip == 0.0 {
    expect rejected_steps(inclining) == [inclining.logbook.readings[spoiled].step]
    expect (F64(gm) - 2.5).abs() <= 0.002
  }
}

// ## Weights that are nothing alike

// One weight on each side tilts her enough by itself. The others may be anything, in any order.
type MainKilograms = Int where 1_900 <= it <= 40_000
type AnyKilograms = Int where 1 <= it <= 40_000
type AnyMillimetres = Int where -6_000 <= it <= 6_000
type Others = List<(AnyKilograms, AnyMillimetres)> where it.size <= 4
data Assortment { port: MainKilograms, starboard: MainKilograms, others: Others, turn: u8 }

fn Assortment.begun(self) -> Inclining {
  weights = [(Int(@port), -5_000), (Int(@starboard), 5_000)]
    + @others.map(((mass, place)) => (Int(mass), Int(place)))
  var lines = prepared_lines.filter(line => not line.starts_with("WEIGHT"))
  for i in 0..weights.size {
    (mass, place) = weights[(i + Int(@turn)) % weights.size]
    lines.push("WEIGHT w{i} {units.Tonnes.units(mass)} 30 {Metres.units(place)} 4.5")
  }

  after(lines + ["BEGIN"])
}

// The shortest swing that counts as a tilt is 20 mm, and the marks are to a tenth of one.
fn expect_true_result(edit inclining: Inclining) {
  expect (F64(inclining.finish().gm) - 2.5).abs() <= 0.01
}

test "whatever the weights, obeying the prompts on a calm day gives the result" (
  weights: Assortment,
) {
  var inclining = weights.begun()
  _ = obey(edit inclining, [])
  expect rejected_steps(inclining).is_empty()
  expect_true_result(edit inclining)
}

test "whatever the weights, no result rests on a gust of over six times the tolerance" (
  weights: Assortment,
  excess: Excess,
  when: u8,
) {
  var calm_day = weights.begun()
  _ = obey(edit calm_day, [])
  spoiled = Int(when) % calm_day.logbook.readings.size
  gust = Gust { spoiled, push: each(-1, 1) * (13 + excess), slip: 0.0 }

  var inclining = weights.begun(), rng = random.new(0)
  _ = follow_prompts(edit inclining, (edit ship, _) => gust.read(edit ship, edit rng))
  is_issued = send(edit inclining, "FINISH").starts_with("OK")
  expect not (is_issued and inclining.logbook.readings[spoiled].counts())
}

// Each mooring comes taut at four fifths of the tilt, and so lets a check swing freely.
test "with one weight a side, moorings that hold both tilts cost only repeats" (
  port: Kilograms,
  starboard: Kilograms,
) {
  var inclining = begun_with([port], [starboard], 2)
  var taut: List<Side> = [:starboard, :port], held = List<Int>()
  _ = obey_with(edit inclining, (edit ship, prompt) => {
    weights = ship.deck.weights
    outermost = Side.all.first_where(side => weights.all(weight => side.sign * weight.at.units > 0))
    if prompt.contains("once the moorings are slack") { taut.retain(side => side != outermost) }
    is_held = outermost is some(side) and taut.has(side)
    if is_held { held.push(ship.next_step()) }
    read(edit ship, if is_held { -true_swing(ship) / 5 } else { 0 })
  })

  expect rejected_steps(inclining) == held
  expect_true_result(edit inclining)
}

// ## Checks after moves of the architect's own

// Which weight goes where, and whether she's read there.
type OwnMoves = List<(u8, AnyMillimetres, Bool)> where it.size <= 6

test "whatever the weights, and whatever moves came first, the prompts lead to the result" (
  weights: Assortment,
  own_moves: OwnMoves,
) {
  var inclining = weights.begun()
  _ = read(edit inclining)
  for (which, place, is_read) in own_moves {
    weight = inclining.deck.weights[Int(which) % inclining.deck.weights.size]
    _ = send(edit inclining, "MOVE {weight.name} {weight.at} {Metres.units(place)}")
    if is_read { _ = read(edit inclining) }
  }

  if each(false, true) { read_largest_tilts(edit inclining) }
  _ = obey(edit inclining, [])
  expect rejected_steps(inclining).is_empty()
  expect_true_result(edit inclining)
}

test "after one tilt each way, it leads to each check and then home" {
  var inclining = example.begun_with_a_and_c("7.38", "7.38")
  send_all(edit inclining, example.one_tilt_each_way("600 380", "400 220"))
  expect next_prompt(inclining) == "MOVE a -5.000 0.000 to check reading 3"
  expect obey(edit inclining, []).join(", ") == "a 0.000, a -5.000, c 0.000, c 5.000"
  expect send(edit inclining, "FINISH") == example.two_weights_result
}

test "a check may take several weights, if they all crossed between two readings" {
  var inclining = begun_with(List.filled(4, 7_380), List.filled(4, 7_380), 2)
  _ = read(edit inclining)
  read_largest_tilts(edit inclining)
  expect obey(edit inclining, []).join(", ")
    == "p0 5.000, p1 5.000, p0 -5.000, p1 -5.000, s0 -5.000, s1 -5.000, s0 5.000, s1 5.000"
}

test "where coming home gives the check, it asks for no other move" {
  var inclining = inclined([0])
  send_all(edit inclining, ["MOVE a -5 5", "MOVE b -5 5"])
  expect obey(edit inclining, []).join(", ")
    == "a -5.000, b -5.000, c -5.000, d -5.000, c 5.000, d 5.000"
}

// Each weight starts on the centerline, and she has been read with the first at these places.
fn tilted_by_first_of(tonnes: [Int], places: [Metres]) -> Inclining {
  var lines = prepared_lines.filter(line => not line.starts_with("WEIGHT"))
  for i, mass in tonnes { lines.push("WEIGHT w{i} {mass} 30 0 4.5") }
  var inclining = after(lines + ["TOLERANCE 0.1", "BEGIN", "READ 1 500 300"])
  for place in places {
    arrange(edit inclining, [Position(place)])
    _ = read(edit inclining)
  }

  inclining
}

// An earlier version accepted a HULL that was too narrow for the readings, and may have saved one.
fn narrow_as_saved(edit inclining: Inclining) {
  expect send(edit inclining, "HULL 60 3 1.025").starts_with("ERR implausible")
  inclining.hull_to_edit().set_particulars(Particulars { length: 60, breadth: 3, density: 1.025 })
}

test "a check stays on the deck when the hull has been corrected to a narrower one" {
  var inclining = tilted_by_first_of([5, 5], [6, -6, 0])
  narrow_as_saved(edit inclining)
  expect obey(edit inclining, []).join(", ")
    == "w0 1.500, w1 1.500, w0 0.000, w1 0.000, w0 -1.500, w1 -1.500, w0 0.000, w1 0.000"
}

test "a tilt from one millimetre's travel is checked by way of a larger one" {
  var inclining = tilted_by_first_of([1_107], [0.001, -0.001, 0])
  expect obey(edit inclining, []).join(", ") == "w0 0.002, w0 0.000, w0 -0.002, w0 0.000"
}

test "where no move on the deck would give a check, it says what's wanting" {
  var inclining = tilted_by_first_of([5], [6, -6, 0])
  narrow_as_saved(edit inclining)
  expect next_prompt(inclining)
    .starts_with("MOVE <weight> <from-TCG> <to-TCG> and READ, since no counted reading checks")
}

// ## Marks that lean

// Beyond some moment one pendulum is misread to starboard and the other to port, and before it the
// other way about. Slips that lean like this turn the lines much further than random ones do.
data Lean { slip: F64, pivot: Int }

// The pivot is this many half weights to starboard.
type HalfWeights = Int where -4 <= it <= 4

fn Lean.new(slip: F64, halves: HalfWeights) -> Lean {
  Lean { slip, pivot: halves * 33 * units.tonne_metre }
}

fn Lean.slips(self, ship: Inclining) -> [F64; 2] {
  if ship.deck.moment() > @pivot { [@slip, -@slip] } else { [-@slip, @slip] }
}

test "what pushes the whole ship is never blamed on a pendulum" (
  port: Stack,
  starboard: Stack,
  tolerance: ToleranceMm,
  excess: Excess,
  when: u8,
  pivot: HalfWeights,
) {
  lean = Lean(each(-0.45, 0.45) * F64(tolerance), pivot)
  spoiled = Int(when) % (2 * (port.size + starboard.size) + 1)
  push = each(-1, 1) * (6 * tolerance + excess)

  var inclining = begun_with(port, starboard, tolerance)
  _ = follow_prompts(edit inclining, (edit ship, _) => {
    [fore, aft] = lean.slips(ship)
    if ship.logbook.readings.size == spoiled {
      read(edit ship, push, [-fore, -aft])
    } else {
      read(edit ship, 0, [fore, aft])
    }
  })

  expect inclining.logbook.readings[spoiled].rejection?.cause is some(:wind | :mooring)
}

test "a repeat that's rejected too gets the moorings checked, whatever was blamed" {
  (push, slips) = each((-20, [0.0, 0.0]), (20, [0.0, 0.0]), (0, [-20.0, 0.0]))
  var inclining = inclined(calm[..4])
  send_all(edit inclining, ["MOVE a -5 5"])
  for _ in 0..2 {
    expect read(edit inclining, push, slips).contains("is rejected")
  }

  expect next_prompt(inclining).contains("the moorings")
}

// Takes every weight to each side in turn and then home, with a true reading at each.
fn read_largest_tilts(edit inclining: Inclining) {
  homes = inclining.deck.weights.map(weight => weight.start.tcg)
  for side in [units.Position(5), units.Position(-5)] {
    arrange(edit inclining, homes.map(_ => side))
    _ = read(edit inclining)
  }

  arrange(edit inclining, homes)
  _ = read(edit inclining)
}

test "after marks that lean, the prompts lead to a result with no figure made up" (
  port: Stack,
  starboard: Stack,
  tolerance: NarrowToleranceMm,
  pivot: HalfWeights,
) {
  lean = Lean(each(-0.75, -0.45, 0.45, 0.75) * F64(tolerance), pivot)
  usual_readings = 2 * (port.size + starboard.size) + 1

  var inclining = begun_with(port, starboard, tolerance)
  _ = follow_prompts(edit inclining, (edit ship, _) => {
    is_first_round = ship.logbook.readings.size < usual_readings
    read(edit ship, 0, if is_first_round { lean.slips(ship) } else { [0.0, 0.0] })
  })

  for _ in 0..3 {
    if not next_prompt(inclining).contains("MOVE and READ again") { break }
    read_largest_tilts(edit inclining)
    _ = follow_prompts(edit inclining, (edit ship, _) => read(edit ship))
  }

  expect next_prompt(inclining).starts_with("FINISH")
}

// Each mark is within 2.5 mm of where its pendulum hung, and both lengths are right.
test "where slips make the pendulums disagree, the prompt offers more than a change of length" {
  var inclining = begun_with([6_940, 6_865], [6_041, 5_904], 5)
  send_all(edit inclining, [
    "READ 1 497.5 302.5",
    "MOVE p0 -5 5",
    "READ 3 596.5 372.8",
    "MOVE p1 -5 5",
    "READ 5 689.5 447.2",
    "MOVE p0 5 -5",
    "READ 7 595.5 372",
    "MOVE p1 5 -5",
    "READ 9 497.5 302.5",
    "MOVE s0 5 -5",
    "READ 11 415.7 237",
    "MOVE s0 -5 5",
    "READ 13 497.5 302.5",
  ])
  expect send(edit inclining, "FINISH").contains("the pendulums show different tilts")
  expect next_prompt(inclining).contains("MOVE and READ again")
}

// ## Whatever is read

type Push = Int where -200 <= it <= 200

test "the guide never runs out of moves before she has been read both ways" (
  port: Stack,
  starboard: Stack,
  tolerance: ToleranceMm,
  pushes: [Push; 9],
) {
  var inclining = begun_with(port, starboard, tolerance)
  stiffness = each(1, 4)
  _ = follow_prompts(edit inclining, (edit ship, _) => {
    swing = true_swing(ship)
    push = pushes.get(ship.logbook.readings.size) else 0
    read(edit ship, swing / stiffness - swing + push)
  })

  expect is_read_both_ways(inclining) or not next_prompt(inclining).starts_with("MOVE <weight>")
}

// ## Advice that would be refused

test "when the readings have run out, the prompt doesn't ask for another" {
  var inclining = inclined([0, 0, 0, 0, 0, 0, 20])
  while inclining.logbook.readings.size < 200 { _ = read(edit inclining, 20) }
  expect read(edit inclining) == "ERR full a test may have 200 readings"
  expect next_prompt(inclining)
    .starts_with("ABANDON <remark> to start again, since a run may have 200 readings")
}

test "when the figures lead to no ship, the prompt doesn't ask for FINISH" {
  var inclining = inclined(calm)
  send_all(edit inclining, ["REMOVE ballast 1500 30 0 1"])
  expect next_prompt(inclining)
    == "REPORT to find the figure to correct, since the survey leaves an empty ship of -60.000 t"
}

// ## What the readings can't show

test "a prompt for a new reading asks for slack moorings, and one for a repeat keeps its own advice" {
  var inclining = example.through("BEGIN")
  how = "in mm, on battens that read higher to starboard, with the moorings slack"
  expect next_prompt(inclining) == "READ 1 <fore> <aft> {how}"
  send_all(edit inclining, ["READ 1 500 300", "MOVE a -5 5"])
  expect next_prompt(inclining) == "READ 3 <fore> <aft> {how}"

  expect next_prompt(example.through("READ 7"))
    == "READ 8 <fore> <aft> to repeat reading 7, once the wind has settled"
  expect next_prompt(example.through("READ 14"))
    == "READ 15 <fore> <aft> to repeat reading 14, once the moorings are slack"
}

type Percent = Int where 1 <= it <= 60

// The moorings may come taut at any move, and this architect only sees to them when told to.
test "moorings that would shorten every swing alike never reach the result" (
  port: Stack,
  starboard: Stack,
  held: Percent,
) {
  var inclining = begun_with(port, starboard, 2)
  send_all(
    edit inclining,
    each(
      List<Text>(),
      ["READ 1 500 300", "MOVE s0 5 -2"],
      ["ABANDON rain", "SURVEYED", "AFLOAT 2 2 1.025 0", "BEGIN"],
    ),
  )
  _ = obey_with(edit inclining, (edit ship, prompt) => {
    swing = true_swing(ship)
    read(edit ship, if prompt.contains("moorings") { 0 } else { -swing * held / 100 })
  })

  expect (F64(inclining.finish().gm) - 2.5).abs() <= 0.002
  expect rejected_steps(inclining).is_empty()
}

// ## What the entries can't show

test "the first run's prompt for the drafts, and HELP, ask for the test weights to be aboard" {
  expect next_prompt(example.through("ROW 2.5"))
    == "AFLOAT <aft-draft> <forward-draft> <density> <list> once every ROW is in, with the test "
      + "weights aboard in their starting places"
  expect protocol.help().any(line => {
    line.starts_with("AFLOAT ")
      and line.ends_with("  say how she floats with the test weights aboard")
  })
}

test "each run's prompt for the survey leaves out the test weights" {
  expect next_prompt(example.through("AFLOAT"))
    == "REMOVE <item> <tonnes> <LCG> <TCG> <VCG>, ADD or TANK for each item but the test weights, "
      + "and then SURVEYED"
  expect next_prompt(after(example.lines() + ["ABANDON b is too hard to reach"]))
    == "SURVEYED once the survey has what's aboard now, but for the test weights"
}

// She displaces 1446.48 t without the test weights, and sinks a metre for each 738 t. This
// architect has the weights aboard for the drafts only when told to.
fn drafts_as_asked(prompt: Str, kilograms: Int) -> Text {
  aboard = if prompt.contains("weights aboard") { F64(kilograms) / 1_000.0 } else { 0.0 }
  draft = ((1_446.48 + aboard) / 738.0).to_fixed(3)
  "AFLOAT {draft} {draft} 1.025 0"
}

// Unless told to leave the test weights out, this architect lists them as one lump, which no
// refusal can catch.
fn survey_as_asked(prompt: Str, kilograms: Int) -> List<Text> {
  if prompt.contains("but the test weights") or prompt.contains("but for the test weights") {
    return ["SURVEYED"]
  }

  ["REMOVE blocks {units.Tonnes.units(kilograms)} 30 0 4.5", "SURVEYED"]
}

// Makes the entries that the prompts ask for, through BEGIN.
fn prepare_as_asked(edit inclining: Inclining, weights: [Text], kilograms: Int) {
  while inclining.stage is :preparing {
    prompt = next_prompt(inclining)
    lines: List<Text> = match prompt.cut(' ').0 {
      "HULL" | "ROW" => table_lines
      "AFLOAT" => [drafts_as_asked(prompt, kilograms)]
      "REMOVE" => ["REMOVE staging 6.48 40 0 9"] + survey_as_asked(prompt, kilograms)
      "SURVEYED" => survey_as_asked(prompt, kilograms)
      "WEIGHT" => copy weights
      "PENDULUM" => ["PENDULUM fore 5", "PENDULUM aft 4"]
      "BEGIN" => ["BEGIN"]
      else => panic("the prompt is {prompt}")
    }

    send_all(edit inclining, lines)
  }
}

test "entries that are made just as the prompts ask give her true weight, in any run" (
  port: Stack,
  starboard: Stack,
) {
  (weights, kilograms) = (weight_lines(port, starboard), port.sum() + starboard.sum())
  var inclining = after([])
  prepare_as_asked(edit inclining, weights, kilograms)
  if each(false, true) {
    send_all(edit inclining, ["ABANDON rain"])
    prepare_as_asked(edit inclining, weights, kilograms)
  }

  // The drafts are only to the millimetre, and half of one is 0.369 t.
  _ = obey(edit inclining, [])
  expect (inclining.finish().empty.mass.units - 1_440_000).abs() <= 369
}
