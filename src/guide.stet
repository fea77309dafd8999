// Words the prompt that says what the architect should do next, with plan.stet to choose the moves.
// It's advice: any command that's allowed is accepted.
import ./deck { max_moves }
import ./fit
import ./inclining { Inclining }
import ./logbook { Cause, Logbook, max_readings, Reading }
import ./outcome { Outcome }
import ./plan { Shift }
import ./protocol { Verb }
import ./readiness { Side }

pub const no_test_open = "NEW <ship> to start a test, or OPEN <key> to return to one"

// With this many of a run's readings rejected, it may be better to try another day.
const many_rejections = 5

// `shown` is the figures of this architect's latest PREVIEW, if there was one.
pub fn prompt(inclining: Inclining, shown: Outcome?) -> Text {
  if inclining.stage is :finished(_) { return "REPORT, or QUIT" }
  if inclining.is_returning() {
    return out_of_steps(inclining) else move_command(plan.move_home(inclining.deck))
  }

  preparation(inclining)
    else out_of_steps(inclining)
    else repeat_or_abandon(inclining)
    else reading(inclining)
    else move_or_finish(inclining, shown)
}

fn preparation(inclining: Inclining) -> Text? {
  hull = inclining.hull
  if hull.particulars is none { return Verb.hull.usage() }
  if hull.rows.size < 2 {
    return "{Verb.row.usage()} for each line of the flotation table"
  }

  if hull.waterline is none {
    return "{Verb.afloat.usage()} once every ROW is in, with the test weights aboard in their "
      + "starting places"
  }

  _ = hull.flotation() catch refusal { return "ROW or AFLOAT, since {refusal.message}" }
  if not inclining.survey.is_complete {
    if not inclining.is_first_run() {
      return "SURVEYED once the survey has what's aboard now, but for the test weights"
    }

    return "{Verb.remove.usage()}, ADD or TANK for each item but the test weights, and then SURVEYED"
  }

  if inclining.deck.weights.is_empty() {
    return "{Verb.weight.usage()} for each test weight, with some on each side"
  }

  if inclining.logbook.pendulums.is_empty() {
    return "{Verb.pendulum.usage()} once every WEIGHT is in"
  }

  if inclining.has_stale_drafts {
    return "{Verb.afloat.usage()} as she floats now, with this run's weights aboard"
  }

  if inclining.stage is :preparing { "BEGIN once every WEIGHT and PENDULUM is in" } else { none }
}

// Returns none unless a quota rules out a move or a reading that the test needs.
fn out_of_steps(inclining: Inclining) -> Text? {
  (deck, logbook) = (inclining.deck, inclining.logbook)
  can_read = logbook.readings.size < max_readings
  if can_read and deck.moves.size < max_moves { return none }
  obstacle = try readiness.obstacle(deck, logbook)
  needs_no_move = obstacle is :not_read | :not_repeated(_)
    and logbook.awaiting_repeat().all(rejected => rejected.arrangement == deck.arrangement())
  if can_read and needs_no_move { return none }

  quota = if can_read { "{max_moves} moves" } else { "{max_readings} readings" }
  way_out = if inclining.can_abandon() { Verb.abandon } else { Verb.new }
  start_again =
    "{way_out.usage()} to start again, since a run may have {quota}, and {obstacle.text()}"
  match obstacle {
    :not_straight => "STRIKE a reading that you doubt, or {start_again}"
    :pendulums_disagree => "{Verb.pendulum.usage()} if a length is wrong, or {start_again}"
    :not_tilted(_, _) | :not_returned | :not_read | :not_repeated(_) | :not_checked(_) =>
      start_again
  }
}

fn or_abandon(prompt: Str, inclining: Inclining) -> Text {
  if inclining.can_abandon() {
    "{prompt}; or {Verb.abandon.usage()} to start again"
  } else {
    prompt
  }
}

// ## Readings

fn repeat_or_abandon(inclining: Inclining) -> Text? {
  request = try repeat(inclining)
  rejections = inclining.logbook.readings.count(taken => not taken.counts())
  if rejections >= many_rejections { or_abandon(request, inclining) } else { request }
}

fn repeat(inclining: Inclining) -> Text? {
  waiting = inclining.logbook.awaiting_repeat()
  arrangement = inclining.deck.arrangement()
  here = waiting.filter(rejected => rejected.arrangement == arrangement)
  if here.last() is some(Reading { step, rejection: some(reason), .. }) {
    request = "{read_command(inclining)} to repeat reading {step}"
    if here.size == 1 { return "{request}, {precaution(reason.cause)}" }

    // A cause is only a guess. A mooring that holds her at several moves can look just like wind.
    advice = match reason.cause {
      :wind => "after checking both the wind and the moorings"
      :pendulum => "after checking the pendulums, the wind and the moorings"
      :mooring | :struck => precaution(reason.cause)
    }

    // If the wind has dropped for good, it's the earlier readings that no longer fit.
    return "{request}, {advice}; if it's the earlier readings that were wrong, STRIKE those"
  }

  rejected = try waiting.first()
  shift = plan.move_toward(rejected.arrangement, inclining.deck)
    else panic("a weight stands somewhere else than it did for that reading")
  "{move_command(shift)} to repeat reading {rejected.step}"
}

table precaution(cause: Cause) -> Str {
  :wind     => "once the wind has settled"
  :mooring  => "once the moorings are slack"
  :pendulum => "once every pendulum hangs free"
  :struck   => "once she's steady"
}

fn reading(inclining: Inclining) -> Text? {
  // Moorings that shorten every swing alike don't show in the readings, so the warning comes first.
  if not inclining.logbook.is_read_since_last_move(inclining.deck) {
    return "{read_command(inclining)} in mm, on battens that read higher to starboard, with the "
      + "moorings slack"
  }

  if not has_just_bent(inclining.logbook) { return none }
  "{read_command(inclining)} again, after checking the wind and the moorings"
}

fn has_just_bent(logbook: Logbook) -> Bool {
  counted = logbook.counted()
  not fit.is_straight(counted, logbook.tolerance)
    and fit.is_straight(counted[..counted.size - 1], logbook.tolerance)
}

fn read_command(inclining: Inclining) -> Text {
  inclining.logbook.read_usage(inclining.next_step())
}

// ## Moves

// The usual pattern takes the port weights across one at a time, brings them back, and then does
// the same with the starboard ones.
fn move_or_finish(inclining: Inclining, shown: Outcome?) -> Text {
  deck = inclining.deck
  obstacle = readiness.obstacle(deck, inclining.logbook) else return finish(inclining, shown)
  match obstacle {
    :not_returned => {
      side: Side = if deck.moment() > 0 { :starboard } else { :port }
      move_further(side, inclining)
        else move_to_check([side], inclining)
        else move_command(plan.move_home(deck))
    }
    // A mooring may be why she tilted too little, and a reading to the other side would show that.
    :not_tilted(side, _) => move_further(side, inclining)
      else move_further(if side is :port { :starboard } else { :port }, inclining)
      else or_abandon("{Verb.move.usage()} to {side.name}, since {obstacle.text()}", inclining)
    // A check is needed anyway, and may show which reading is wrong.
    :not_straight => move_to_check(Side.all, inclining)
      else "MOVE and READ again, or STRIKE a reading that you doubt, since {obstacle.text()}"
    // Small slips in the marks can turn the lines apart too.
    :pendulums_disagree =>
      "{Verb.pendulum.usage()} if a length is wrong, or else MOVE and READ again at the largest "
        + "tilts, since {obstacle.text()}"
    :not_checked(sides) =>
      move_to_check(sides, inclining) else "{Verb.move.usage()} and READ, since {obstacle.text()}"
    :not_read | :not_repeated(_) => panic("readings and repeats are asked for first")
  }
}

// Only working out the result shows whether the figures lead to a ship.
fn finish(inclining: Inclining, shown: Outcome?) -> Text {
  figures = inclining.preview() catch refusal {
    return "REPORT to find the figure to correct, since {refusal.message}"
  }

  if figures.has_changed_since(shown) { return "PREVIEW again, since the figures have changed" }
  "FINISH, which is final, so check the PREVIEW and the REPORT first"
}

fn move_further(side: Side, inclining: Inclining) -> Text? {
  move_command(try plan.move_further(side, inclining.deck, inclining.logbook))
}

fn move_to_check(sides: [Side], inclining: Inclining) -> Text? {
  breadth = inclining.hull.breadth() catch _ { panic("the HULL is asked for first") }
  planned = try plan.move_to_check(sides, inclining.deck, inclining.logbook, breadth)
  "{move_command(planned.shift)} to check reading {planned.checked_step}"
}

fn move_command(shift: Shift) -> Text { "MOVE {shift.weight.name} {shift.weight.at} {shift.to}" }
