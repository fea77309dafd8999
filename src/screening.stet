// Picks out the readings that don't belong on the line, and says what probably spoiled each one.
//
// Every counted reading is judged afresh each time, so that a bad one early on, when there was
// nothing to compare it with, is found later and doesn't condemn the good ones that follow it.
import ./fit { Fit }
import ./logbook { Cause, Logbook, Reading, Reason }
import ./units { Tolerance }

pub data Suspect { step: Int, reason: Reason }

// Returns nothing if the readings lie on a line, or if it's too soon to tell which of them don't.
pub fn suspects(logbook: Logbook) -> List<Suspect> {
  readings = logbook.counted()
  if fit.is_straight(readings, logbook.tolerance) { return [] }
  majority = majority_on_one_line(readings, logbook.tolerance) else return []
  line = Fit(majority)

  // A line that bends toward a held reading can pass by most of the others, and miss sound ones.
  open_to_blame = held_by_moorings(readings, logbook.tolerance) else readings
  open_to_blame
    .filter(reading => not line.passes_by(reading, logbook.tolerance))
    .map(reading => Suspect {
      step: reading.step,
      reason: diagnose(reading, line, majority, logbook),
    })
}

// Tries the line through each pair of readings, and returns the most readings that any passes by.
// A least-squares line through all of them would lean toward a bad one, and might blame another.
fn majority_on_one_line(readings: [Reading], tolerance: Tolerance) -> List<Reading>? {
  var best: (Support, Fit)? = none
  for i, first in readings {
    for second in readings[i + 1..] {
      if not are_apart(first.moment, second.moment) { continue }
      line = Fit.through(first, second)
      support = support_for(line, (first.moment, second.moment), readings, tolerance) else continue
      if best is some((best_support, _)) and not support.beats(best_support) { continue }
      best = (support, line)
    }
  }

  (_, line) = try best
  readings.filter(reading => line.passes_by(reading, tolerance))
}

data Support { readings: Int, scatter: F64 }

fn Support.beats(self, other: Support) -> Bool {
  @readings > other.readings or (@readings == other.readings and @scatter < other.scatter)
}

// A line needs more than half of the readings. It also needs one at a third moment, since any two
// points lie on a line, however often they're read.
fn support_for(
  line: Fit,
  through: (Int, Int),
  readings: [Reading],
  tolerance: Tolerance,
) -> Support? {
  var support = Support { readings: 0, scatter: 0.0 }, has_third_moment = false
  for reading in readings {
    deviation = line.largest_deviation(reading)
    if deviation > F64(tolerance) { continue }
    support.readings += 1
    support.scatter += deviation.powi(2)
    has_third_moment = has_third_moment
      or (are_apart(reading.moment, through.0) and are_apart(reading.moment, through.1))
  }

  if has_third_moment and 2 * support.readings > readings.size { support } else { none }
}

// Test weights are never exactly alike. Moments within a fifth of each other are too close to show
// which way a line runs, so they count as one.
fn are_apart(first: Int, second: Int) -> Bool {
  (first - second).abs() > max(first.abs(), second.abs()) / 5
}

// Returns the readings that fell well short at the far end of a tilt, if nothing else is amiss.
fn held_by_moorings(readings: [Reading], tolerance: Tolerance) -> List<Reading>? {
  inner_line = Fit(readings.filter(reading => not is_far_end(reading, readings)))

  // The inner readings' own errors can hide two tolerances of a shortfall of five.
  held = readings.filter(reading => {
    side = F64(reading.moment.sign())
    is_far_end(reading, readings) and any pendulum in 0..reading.marks.size {
      side * inner_line.deviation(reading, pendulum) < -3.0 * F64(tolerance)
    }
  })

  rest = readings.filter(reading => not held.has(reading))
  if fit.is_straight(rest, tolerance) { held } else { none }
}

// Returns whether this is the outermost of two or more tilts to its side.
fn is_far_end(reading: Reading, readings: [Reading]) -> Bool {
  side = reading.moment.sign()
  is_outermost(reading, readings)
    and readings.any(other => 0 < side * other.moment < side * reading.moment)
}

fn is_outermost(reading: Reading, others: [Reading]) -> Bool {
  side = reading.moment.sign()
  others.all(other => side * other.moment <= side * reading.moment)
}

fn diagnose(reading: Reading, line: Fit, majority: [Reading], logbook: Logbook) -> Reason {
  pendulums = logbook.pendulums
  deviations = List.filled_by(pendulums.size, pendulum => line.deviation(reading, pendulum))
  furthest =
    deviations.find_max_by(deviation => deviation.abs()) else panic("a test has a pendulum")
  deviation = deviations[furthest]

  // Small errors in the lines can make one tilt look like several. But a pendulum that's snagged or
  // misread doesn't take all the others with it.
  tolerance = F64(logbook.tolerance)
  has_whole_ship_moved = fit.swing_together(deviations, pendulums, logbook.tolerance)
    or deviations.all(off => off > tolerance)
    or deviations.all(off => off < -tolerance)

  // A mooring comes taut at the far end of a tilt, and only ever holds her back.
  falls_short = F64(reading.moment.sign()) * deviation < 0.0
  cause: Cause = if not has_whole_ship_moved {
    :pendulum
  } else if falls_short and is_outermost(reading, majority) {
    :mooring
  } else {
    :wind
  }

  direction = if deviation > 0.0 { "starboard" } else { "port" }
  Reason {
    cause,
    detail: "{pendulums[furthest].name} hung {deviation.abs().to_fixed(1)} mm to {direction} of the line",
  }
}
