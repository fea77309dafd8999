// Decides whether the moves and the readings are enough for a result.
import ./deck { Deck }
import ./fit { Fit }
import ./logbook { Logbook, Reading }
import ./units { Millimetres }

pub table Side | sign: Int {
  starboard    | 1
  port         | -1
}

pub type Obstacle =
  | not_tilted(Side, least_swing: Millimetres)
  | not_returned
  | not_read
  | not_repeated(step: Int)
  | not_straight
  | pendulums_disagree
  | not_checked(List<Side>)

pub fn Obstacle.text(self) -> Text {
  match self {
    :not_tilted(side, swing) =>
      "no counted reading has every pendulum {swing} mm or more to {side.name} of upright"
    :not_returned => "the weights aren't all back where they started"
    :not_read => "the pendulums haven't been read since the weights came back"
    :not_repeated(step) => "reading {step} was rejected, and hasn't been repeated"
    :not_straight => "the readings aren't on one line"
    :pendulums_disagree => "the pendulums show different tilts, so check their lengths"
    :not_checked(sides) => {
      names = sides.map(side => side.name).join(" or to ")
      "no counted reading checks the largest tilt to {names}, with a third to three quarters of "
        + "its moment"
    }
  }
}

// What has to be true before any result is issued.
pub spec fn is_fully_inclined(deck: Deck, logbook: Logbook) -> Bool {
  closing = logbook.readings.last() else return false
  least = 10 * logbook.tolerance.units
  is_returned = every weight in deck.weights { weight.at == weight.start.tcg }
  is_read_there =
    closing.rejection is none and closing.arrangement == deck.weights.map(weight => weight.at)
  went_to_starboard = any reading in logbook.readings {
    reading.rejection is none
      and reading.moment > 0
      and hangs_to_starboard_of(reading, closing, least)
  }

  went_to_port = any reading in logbook.readings {
    reading.rejection is none
      and reading.moment < 0
      and hangs_to_starboard_of(closing, reading, least)
  }

  is_each_repeated = every reading in logbook.readings {
    reading.rejection is none or any later in logbook.readings {
      later.rejection is none
        and later.step > reading.step
        and later.arrangement == reading.arrangement
    }
  }

  is_returned and is_read_there and went_to_starboard and went_to_port and is_each_repeated
}

spec fn hangs_to_starboard_of(first: Reading, second: Reading, least: Int) -> Bool {
  every i in 0..min(first.marks.size, second.marks.size) {
    first.marks[i].units >= second.marks[i].units + least
  }
}

// To each side, a counted reading has from a third to three quarters of the largest counted moment.
pub spec fn is_checked_both_ways(logbook: Logbook) -> Bool {
  has_checked_tilt(logbook.readings, 1) and has_checked_tilt(logbook.readings, -1)
}

spec fn has_checked_tilt(readings: [Reading], sign: Int) -> Bool {
  any largest in readings {
    largest.rejection is none
      and sign * largest.moment > 0
      and (every other in readings {
        other.rejection is not none or sign * other.moment <= sign * largest.moment
      })
      and any smaller in readings {
        smaller.rejection is none
          and 3 * sign * smaller.moment >= sign * largest.moment
          and 4 * sign * smaller.moment <= 3 * sign * largest.moment
      }
  }
}

// The counted readings lie on one straight line for each pendulum, and at the largest of their
// moments those lines show one tilt. It doesn't matter to this rule how the lines were found.
pub spec fn is_consistent(logbook: Logbook) -> Bool {
  counted = logbook.readings.filter(reading => reading.rejection is none)
  any line: Fit {
    agree_at_furthest(line, counted, logbook)
      and every reading in counted { line.runs_through(reading, logbook.tolerance) }
  }
}

spec fn agree_at_furthest(line: Fit, counted: [Reading], logbook: Logbook) -> Bool {
  any largest: Int {
    (every reading in counted { reading.moment.abs() <= largest }) and any tangent: F64 {
      line.shows_tilt(tangent, largest, logbook.pendulums, logbook.tolerance)
    }
  }
}

pub fn obstacle(deck: Deck, logbook: Logbook) -> Obstacle? {
  claim if result is none { is_fully_inclined(deck, logbook) }
  claim if result is none { is_checked_both_ways(logbook) }
  claim if result is none { is_consistent(logbook) }

  if not deck.is_as_started() { return :not_returned }
  if logbook.awaiting_repeat().first() is some(rejected) { return :not_repeated(rejected.step) }
  upright = logbook.readings.last() else return :not_read
  if not upright.counts() or upright.arrangement != deck.arrangement() { return :not_read }
  if not logbook.is_read_since_last_move(deck) { return :not_read }

  for side in Side.all {
    if not has_tilted(side, upright, logbook) { return :not_tilted(side, swing_needed(logbook)) }
  }

  counted = logbook.counted()
  if not fit.is_straight(counted, logbook.tolerance) { return :not_straight }
  if not pendulums_agree(counted, logbook) { return :pendulums_disagree }
  unchecked = Side.all.filter(side => not is_checked(side, logbook))
  if not unchecked.is_empty() { return :not_checked(unchecked) }
  none
}

// A swing that's not much more than the error of a reading doesn't show that she tilted.
fn swing_needed(logbook: Logbook) -> Millimetres { Millimetres(logbook.tolerance) * 10 }

pub fn has_tilted(side: Side, upright: Reading, logbook: Logbook) -> Bool {
  logbook.readings.any(reading => is_tilted(reading, upright, side, swing_needed(logbook)))
}

fn is_tilted(reading: Reading, upright: Reading, side: Side, least_swing: Millimetres) -> Bool {
  reading.counts() and side.sign * reading.moment > 0 and every i in 0..reading.marks.size {
    (reading.marks[i] - upright.marks[i]) * side.sign >= least_swing
  }
}

pub fn largest_tilt(side: Side, logbook: Logbook) -> Reading? {
  logbook.counted()
    .filter(reading => side.sign * reading.moment > 0)
    .max_by(reading => side.sign * reading.moment)
}

pub fn is_checked(side: Side, logbook: Logbook) -> Bool {
  claim if result { has_checked_tilt(logbook.readings, side.sign) }

  largest = largest_tilt(side, logbook) else return false
  logbook.counted().any(reading => is_check(side.sign * reading.moment, side.sign * largest.moment))
}

// The line follows the largest tilt to a side, so only a smaller one can show that it's wrong. One
// that's too small says little, and one that's too near may be held by the same mooring.
pub fn is_check(moment: Int, largest: Int) -> Bool {
  3 * moment >= largest and 4 * moment <= 3 * largest
}

// Each pendulum has its own line, so one whose length is wrong still looks straight.
fn pendulums_agree(counted: [Reading], logbook: Logbook) -> Bool {
  claim if result { agree_at_furthest(Fit(counted), counted, logbook) }

  largest = counted.map(reading => reading.moment.abs()).max() else panic("she has been tilted")
  line = Fit(counted)
  spec tangent = fit.common_tilt(line.swings(largest), logbook.pendulums)
  agree = fit.swing_together(line.swings(largest), logbook.pendulums, logbook.tolerance)
  prove if agree {
    line.shows_tilt(tangent, largest, logbook.pendulums, logbook.tolerance)
  }

  agree
}
