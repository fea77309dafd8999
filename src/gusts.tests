// What a gust costs an architect who obeys the prompts. screening.tests has single cases of which
// reading is blamed.
import random
import ./helpers/barge { calm_result, inclined, obey, prepared_lines, read }
import ./helpers/dialogue {
  after, arrange, follow_prompts, is_read_both_ways, obey_with, rejected_steps, send, send_all,
}
import ./helpers/drawn {
  Assortment, begun_with, Excess, Kilograms, NarrowToleranceMm, Stack, ToleranceMm,
}
import ./inclining { Inclining }

// One reading, counted from 0, is pushed by some millimetres. Any may be misread by the slip.
data Gust { spoiled: Int, push: Int, slip: F64 }

fn Gust.read(self, edit ship: Inclining, edit rng: random.Rng) -> Text {
  push = if ship.logbook.readings.size == @spoiled { @push } else { 0 }
  read(edit ship, push, [@slip * F64(rng.between(-1, 1)), @slip * F64(rng.between(-1, 1))])
}

// ## Two or more weights a side

test "whichever two readings gusts spoil, obeying the guide gives the calm day's result" {
  var pushes = List.filled(11, 0)
  pushes[each(0..10)] = 37
  pushes[each(0..11)] = each(-23, 61)

  var inclining = after(prepared_lines + ["BEGIN"])
  _ = obey(edit inclining, pushes)
  expect send(edit inclining, "FINISH") == calm_result
}

test "after a wind that drops for good, striking the windy readings leads to a result" {
  var inclining = inclined([30, 30, 30, 30, 0])
  for step in [1, 3, 5, 7] { send_all(edit inclining, ["STRIKE {step} wind on the beam"]) }
  _ = obey(edit inclining, [])
  expect send(edit inclining, "FINISH") == calm_result
}

test "a gust costs the reading that it spoiled, and nothing else" (
  port: Stack,
  starboard: Stack,
  tolerance: ToleranceMm,
  excess: Excess,
  when: u8,
) {
  usual_readings = 2 * (port.size + starboard.size) + 1
  spoiled = Int(when) % usual_readings
  var pushes = List.filled(usual_readings, 0)
  pushes[spoiled] = each(-1, 1) * (5 * tolerance + excess)

  var inclining = begun_with(port, starboard, tolerance)
  _ = obey(edit inclining, pushes)
  expect rejected_steps(inclining) == [inclining.logbook.readings[spoiled].step]
  expect (F64(inclining.finish(shown: none).gm) - 2.5).abs() <= 0.002
}

test "a gust's reading is rejected even if the others are out by almost half the tolerance" (
  port: Stack,
  starboard: Stack,
  tolerance: ToleranceMm,
  excess: Excess,
  when: u8,
  seed: u64,
) {
  spoiled = Int(when) % (2 * (port.size + starboard.size) + 1)
  gust = Gust { spoiled, push: each(-1, 1) * (6 * tolerance + excess), slip: 0.45 * F64(tolerance) }
  var inclining = begun_with(port, starboard, tolerance), rng = random.new(seed)
  _ = obey_with(edit inclining, (edit ship, _) => gust.read(edit ship, edit rng))
  expect not inclining.logbook.readings[spoiled].counts()
}

// ## One weight on a side

test "with one weight a side, a gust at a tilt holds up the result until that tilt is read again" {
  var inclining = begun_with([7_380], [7_380], 2)
  send_all(edit inclining, [
    "READ 1 500 300", "MOVE p0 -5 5", "READ 3 620 396", "MOVE p0 5 -5", "READ 5 500 300",
    "MOVE s0 5 -5", "READ 7 400 220", "READ 8 400 220", "MOVE s0 -5 5", "READ 10 500 300",
  ])
  expect rejected_steps(inclining).is_empty()
  expect send(edit inclining, "FINISH") == "ERR early the readings aren't on one line"

  // However often the other tilt is read, that doesn't show which of the two is wrong.
  send_all(edit inclining, ["MOVE s0 5 -5"])
  for _ in 0..10 {
    expect read(edit inclining).ends_with("too soon to tell which is wrong")
  }

  send_all(edit inclining, ["MOVE s0 -5 5"])
  _ = read(edit inclining)
  expect send(edit inclining, "FINISH") == "ERR early the readings aren't on one line"

  send_all(edit inclining, ["MOVE p0 -5 5"])
  expect read(edit inclining)
    .ends_with("reading 3 is rejected; wind suspected: fore hung 20.0 mm to starboard of the line")
  _ = obey(edit inclining, [])
  expect rejected_steps(inclining) == [3]
  expect inclining.finish(shown: none).gm == 2.5
}

test "a gust that all but cancels the first tilt is rejected once she has been read to port too" {
  var inclining = begun_with([7_380], [7_380], 2)
  send_all(edit inclining, [
    "READ 1 500 300", "MOVE p0 -5 5", "READ 3 510 308", "MOVE p0 5 -5", "READ 5 500 300",
  ])
  expect send(edit inclining, "FINISH").ends_with("to starboard of upright")

  send_all(edit inclining, ["MOVE p0 -5 5"])
  expect read(edit inclining).ends_with("too soon to tell which is wrong")
  _ = obey(edit inclining, [])
  expect rejected_steps(inclining) == [3]
  expect inclining.finish(shown: none).gm == 2.5
}

test "with one weight on a side, there's no result while a gust's reading counts" (
  single: Kilograms,
  others: Stack,
  tolerance: NarrowToleranceMm,
  excess: Excess,
  when: u8,
  seed: u64,
) {
  one: List<Kilograms> = [single]
  (port, starboard) = each((one, copy others[..1]), (one, others), (others, one))
  (times, slip) = each((5, 0.0), (6, 0.45 * F64(tolerance)))
  is_hasty = each(false, true)
  stops = if is_hasty { 0 } else { [port.size, starboard.size].count(size => size == 1) }
  spoiled = Int(when) % (2 * (port.size + starboard.size) + stops + 1)
  gust = Gust { spoiled, push: each(-1, 1) * (times * tolerance + excess), slip }

  var inclining = begun_with(port, starboard, tolerance), rng = random.new(seed)
  _ = follow_prompts(
    edit inclining,
    (edit ship, _) => gust.read(edit ship, edit rng),
    is_hasty: is_hasty,
  )
  if inclining.logbook.readings[spoiled].counts() {
    expect is_hasty
    expect rejected_steps(inclining).is_empty()
    expect send(edit inclining, "FINISH").starts_with("ERR early")

    arrange(edit inclining, copy inclining.logbook.readings[spoiled].arrangement)
    _ = gust.read(edit inclining, edit rng)
    expect inclining.logbook.readings[spoiled].counts() != is_read_both_ways(inclining)
  }

  _ = obey_with(edit inclining, (edit ship, _) => gust.read(edit ship, edit rng))
  expect not inclining.logbook.readings[spoiled].counts()
  gm = inclining.finish(shown: none).gm

  // Slips may cost a sound reading too, and make GM less exact.
  if slip == 0.0 {
    expect rejected_steps(inclining) == [inclining.logbook.readings[spoiled].step]
    expect (F64(gm) - 2.5).abs() <= 0.002
  }
}

// ## Weights that are nothing alike

test "whatever the weights, no result rests on a gust of over six times the tolerance" (
  weights: Assortment,
  excess: Excess,
  when: u8,
) {
  var calm_day = weights.begun()
  _ = obey(edit calm_day, [])
  spoiled = Int(when) % calm_day.logbook.readings.size
  gust = Gust { spoiled, push: each(-1, 1) * (13 + excess), slip: 0.0 }

  var inclining = weights.begun(), rng = random.new(0)
  _ = follow_prompts(edit inclining, (edit ship, _) => gust.read(edit ship, edit rng))
  is_issued = send(edit inclining, "FINISH").starts_with("OK")
  expect not (is_issued and inclining.logbook.readings[spoiled].counts())
}
