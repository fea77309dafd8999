// Decides what the architect should do next. It's advice: any command that's allowed is accepted.
import ./deck { Arrangement, Deck, max_moves, Weight }
import ./fit
import ./inclining { Inclining }
import ./logbook { Cause, Logbook, max_readings, Reading }
import ./outcome { Outcome }
import ./protocol { Verb }
import ./readiness { Side }
import ./units { Length, Metres, Name, Position }

pub const no_test_open = "NEW <ship> to start a test, or OPEN <key> to return to one"

// With this many of a run's readings rejected, it may be better to try another day.
const many_rejections = 5

// `shown` is the figures of this architect's latest PREVIEW, if there was one.
pub fn prompt(inclining: Inclining, shown: Outcome?) -> Text {
  if inclining.stage is :finished(_) { return "REPORT, or QUIT" }
  if inclining.is_returning() {
    return out_of_steps(inclining) else move_back(inclining.deck)
  }

  preparation(inclining)
    else out_of_steps(inclining)
    else repeat_or_abandon(inclining)
    else reading(inclining)
    else move_or_finish(inclining, shown)
}

fn preparation(inclining: Inclining) -> Text? {
  hull = inclining.hull
  if hull.particulars is none { return Verb.hull.usage() }
  if hull.rows.size < 2 {
    return "{Verb.row.usage()} for each line of the flotation table"
  }

  if hull.waterline is none {
    return "{Verb.afloat.usage()} once every ROW is in, with the test weights aboard in their "
      + "starting places"
  }

  _ = hull.flotation() catch refusal { return "ROW or AFLOAT, since {refusal.message}" }
  if not inclining.survey.is_complete {
    if not inclining.is_first_run() {
      return "SURVEYED once the survey has what's aboard now, but for the test weights"
    }

    return "{Verb.remove.usage()}, ADD or TANK for each item but the test weights, and then SURVEYED"
  }

  if inclining.deck.weights.is_empty() {
    return "{Verb.weight.usage()} for each test weight, with some on each side"
  }

  if inclining.logbook.pendulums.is_empty() {
    return "{Verb.pendulum.usage()} once every WEIGHT is in"
  }

  if inclining.has_stale_drafts {
    return "{Verb.afloat.usage()} as she floats now, with this run's weights aboard"
  }

  if inclining.stage is :preparing { "BEGIN once every WEIGHT and PENDULUM is in" } else { none }
}

// Returns none unless a quota rules out a move or a reading that the test needs.
fn out_of_steps(inclining: Inclining) -> Text? {
  (deck, logbook) = (inclining.deck, inclining.logbook)
  can_read = logbook.readings.size < max_readings
  if can_read and deck.moves.size < max_moves { return none }
  obstacle = try readiness.obstacle(deck, logbook)
  needs_no_move = obstacle is :not_read | :not_repeated(_)
    and logbook.awaiting_repeat().all(rejected => rejected.arrangement == deck.arrangement())
  if can_read and needs_no_move { return none }

  quota = if can_read { "{max_moves} moves" } else { "{max_readings} readings" }
  way_out = if inclining.can_abandon() { Verb.abandon } else { Verb.new }
  start_again =
    "{way_out.usage()} to start again, since a run may have {quota}, and {obstacle.text()}"
  match obstacle {
    :not_straight => "STRIKE a reading that you doubt, or {start_again}"
    :pendulums_disagree => "{Verb.pendulum.usage()} if a length is wrong, or {start_again}"
    :not_tilted(_, _) | :not_returned | :not_read | :not_repeated(_) | :not_checked(_) =>
      start_again
  }
}

fn or_abandon(prompt: Str, inclining: Inclining) -> Text {
  if inclining.can_abandon() {
    "{prompt}; or {Verb.abandon.usage()} to start again"
  } else {
    prompt
  }
}

// ## Readings

fn repeat_or_abandon(inclining: Inclining) -> Text? {
  request = try repeat(inclining)
  rejections = inclining.logbook.readings.count(taken => not taken.counts())
  if rejections >= many_rejections { or_abandon(request, inclining) } else { request }
}

fn repeat(inclining: Inclining) -> Text? {
  waiting = inclining.logbook.awaiting_repeat()
  arrangement = inclining.deck.arrangement()
  here = waiting.filter(rejected => rejected.arrangement == arrangement)
  if here.last() is some(Reading { step, rejection: some(reason), .. }) {
    request = "{read_command(inclining)} to repeat reading {step}"
    if here.size == 1 { return "{request}, {precaution(reason.cause)}" }

    // A cause is only a guess. A mooring that holds her at several moves can look just like wind.
    advice = match reason.cause {
      :wind => "after checking both the wind and the moorings"
      :pendulum => "after checking the pendulums, the wind and the moorings"
      :mooring | :struck => precaution(reason.cause)
    }

    // If the wind has dropped for good, it's the earlier readings that no longer fit.
    return "{request}, {advice}; if it's the earlier readings that were wrong, STRIKE those"
  }

  rejected = try waiting.first()
  for i, weight in inclining.deck.weights {
    place = rejected.arrangement[i]
    if weight.at != place {
      return "{move_command(weight, place)} to repeat reading {rejected.step}"
    }
  }

  panic("a weight stands somewhere else than it did for that reading")
}

table precaution(cause: Cause) -> Str {
  :wind     => "once the wind has settled"
  :mooring  => "once the moorings are slack"
  :pendulum => "once every pendulum hangs free"
  :struck   => "once she's steady"
}

fn reading(inclining: Inclining) -> Text? {
  // Moorings that shorten every swing alike don't show in the readings, so the warning comes first.
  if not inclining.logbook.is_read_since_last_move(inclining.deck) {
    return "{read_command(inclining)} in mm, on battens that read higher to starboard, with the "
      + "moorings slack"
  }

  if not has_just_bent(inclining.logbook) { return none }
  "{read_command(inclining)} again, after checking the wind and the moorings"
}

fn has_just_bent(logbook: Logbook) -> Bool {
  counted = logbook.counted()
  not fit.is_straight(counted, logbook.tolerance)
    and fit.is_straight(counted[..counted.size - 1], logbook.tolerance)
}

fn read_command(inclining: Inclining) -> Text {
  inclining.logbook.read_usage(inclining.next_step())
}

// ## Moves

// The usual pattern takes the port weights across one at a time, brings them back, and then does
// the same with the starboard ones.
fn move_or_finish(inclining: Inclining, shown: Outcome?) -> Text {
  deck = inclining.deck
  obstacle = readiness.obstacle(deck, inclining.logbook) else return finish(inclining, shown)
  match obstacle {
    :not_returned => {
      side: Side = if deck.moment() > 0 { :starboard } else { :port }
      move_further(side, deck, inclining.logbook)
        else move_to_check([side], inclining)
        else move_back(deck)
    }
    // A mooring may be why she tilted too little, and a reading to the other side would show that.
    :not_tilted(side, _) => move_further(side, deck, inclining.logbook)
      else move_further(if side is :port { :starboard } else { :port }, deck, inclining.logbook)
      else or_abandon("{Verb.move.usage()} to {side.name}, since {obstacle.text()}", inclining)
    // A check is needed anyway, and may show which reading is wrong.
    :not_straight => move_to_check(Side.all, inclining)
      else "MOVE and READ again, or STRIKE a reading that you doubt, since {obstacle.text()}"
    // Small slips in the marks can turn the lines apart too.
    :pendulums_disagree =>
      "{Verb.pendulum.usage()} if a length is wrong, or else MOVE and READ again at the largest "
        + "tilts, since {obstacle.text()}"
    :not_checked(sides) =>
      move_to_check(sides, inclining) else "{Verb.move.usage()} and READ, since {obstacle.text()}"
    :not_read | :not_repeated(_) => panic("readings and repeats are asked for first")
  }
}

// Only working out the result shows whether the figures lead to a ship.
fn finish(inclining: Inclining, shown: Outcome?) -> Text {
  figures = inclining.preview() catch refusal {
    return "REPORT to find the figure to correct, since {refusal.message}"
  }

  if figures.has_changed_since(shown) { return "PREVIEW again, since the figures have changed" }
  "FINISH, which is final, so check the PREVIEW and the REPORT first"
}

// Returns none if she's on her way back from this side, or no weight is left to cross.
fn move_further(side: Side, deck: Deck, logbook: Logbook) -> Text? {
  crossing = deck.weights.filter(weight => side.sign * weight.start.tcg.units < 0)
  stopping = weight_to_stop(crossing)
  to_cross =
    crossing.filter(weight => weight.is_home() or (weight.name == stopping and weight.at == 0))
  so_far = side.sign * deck.moment()
  reach = so_far + to_cross.sum(
    weight => weight.start.mass.units * (weight.at.units + weight.start.tcg.units).abs()
  )
  furthest = logbook.counted().map(earlier => side.sign * earlier.moment).max() else so_far

  // A repeat may have called her back before she had tilted far enough.
  was_cut_short = furthest < reach and lacks_tilt(side, logbook)
  if furthest > so_far and not was_cut_short { return none }
  weight = try to_cross.first()
  move_command(
    weight,
    if weight.name == stopping and weight.is_home() { 0 } else { -weight.start.tcg },
  )
}

// Returns the weight, if any, whose one move would take her from too little tilt for a check to too
// much. It stops on the centerline, which is always in between. That's on the way out, since tilts
// that moorings hold would outvote a check that came after them.
fn weight_to_stop(crossing: [Weight]) -> Name? {
  moments = crossing.map(weight => 2 * weight.start.mass.units * weight.start.tcg.units.abs())
  largest = moments.sum()
  var so_far = 0
  for i, moment in moments {
    so_far += moment
    if readiness.is_check(so_far, largest) { return none }
    if 2 * so_far > largest { return crossing[i].name }
  }

  none
}

fn lacks_tilt(side: Side, logbook: Logbook) -> Bool {
  upright = logbook.counted().last_where(earlier => earlier.moment == 0) else return false
  not readiness.has_tilted(side, upright, logbook)
}

fn move_back(deck: Deck) -> Text {
  weight = deck.weights.first_where(weight => not weight.is_home()) else panic("a weight is away")
  move_command(weight, weight.start.tcg)
}

fn move_command(weight: Weight, to: Metres) -> Text { "MOVE {weight.name} {weight.at} {to}" }

// ## A check that the usual pattern didn't give

// Returns none unless one of these sides lacks its check, and she's home or on her way to it. From
// anywhere else she comes home first, which may well give the check.
fn move_to_check(sides: [Side], inclining: Inclining) -> Text? {
  (weights, logbook) = (inclining.deck.weights, inclining.logbook)
  side = try sides.first_where(each_side => not readiness.is_checked(each_side, logbook))
  largest = try readiness.largest_tilt(side, logbook)
  breadth = inclining.hull.breadth() catch _ { panic("the HULL is asked for first") }
  places = try places_for_check(side, largest, weights, breadth)

  is_on_her_way = every i in 0..weights.size { weights[i].is_home() or weights[i].at == places[i] }
  if not is_on_her_way { return none }
  for i, weight in weights {
    if weight.at != places[i] {
      return "{move_command(weight, places[i])} to check reading {largest.step}"
    }
  }

  none
}

// Aims at half the largest moment, with no weight further out than it was then, or failing that
// anywhere on the deck. If a millimetre is too coarse for that, it aims at twice the moment, which
// makes the old largest tilt the check.
fn places_for_check(
  side: Side,
  largest: Reading,
  weights: [Weight],
  breadth: Length,
) -> Arrangement? {
  most = side.sign * largest.moment
  edge = breadth.units / 2  // A saved test's HULL may be too narrow for that reading.
  as_before = largest.arrangement.map(place => min(side.sign * place.units, edge))
  anywhere = List.filled(weights.size, edge)

  for (aim, limits) in [(most / 2, as_before), (most / 2, anywhere), (2 * most, anywhere)] {
    var moment = 0, places: Arrangement = []
    for i, weight in weights {
      (mass, home) = (weight.start.mass.units, side.sign * weight.start.tcg.units)
      travel = max(0, min((aim - moment + mass / 2) / mass, limits[i] - home))
      moment += mass * travel
      places.push(Position(Metres.units(side.sign * (home + travel))))
    }

    if readiness.is_check(moment, most) or readiness.is_check(most, moment) { return places }
  }

  none
}
