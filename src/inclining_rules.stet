// What may happen to a test, as the claims state it. None of this runs. It's written apart from the
// operations in inclining.stet, so that a slip in one of those can't change its rule too.
part of inclining

// What one command may do to a test. State.rules has this proved of every change that's saved.
pub spec fn may_become(before: Inclining, after: Inclining) -> Bool {
  // No weight is put over the side, by a move or by a correction to the hull.
  stays_aboard = not has_weights_aboard(before) or has_weights_aboard(after)

  result_is_earned_and_final = if before.stage is :finished(_) {
    identical(after, before)
  } else {
    if after.stage is :finished(issued) { has_earned(after, issued) }
  }

  (continues_run(before, after) or is_abandonment(before, after))
    and stays_aboard
    and lists_nothing_twice_anew(before, after)
    and result_is_earned_and_final
}

// A REMOVE and a test weight have the same four figures only if both were there already, as they
// may be in a test that an earlier version saved.
spec fn lists_nothing_twice_anew(before: Inclining, after: Inclining) -> Bool {
  every item in after.survey.items {
    every weight in after.deck.weights {
      if item.kind is :remove and item.load == weight.start {
        before.survey.items.has(item) and any earlier in before.deck.weights {
          earlier.name == weight.name and earlier.start == weight.start
        }
      }
    }
  }
}

spec fn continues_run(before: Inclining, after: Inclining) -> Bool {
  // BEGIN fixes the run's tolerance and its number of pendulums.
  stays_begun = before.stage is :preparing
    or (after.stage is not :preparing
      and after.logbook.tolerance == before.logbook.tolerance
      and after.logbook.pendulums.size == before.logbook.pendulums.size)

  // From BEGIN until they're all home after ABANDON, a weight goes nowhere except by a move from
  // where it stands. At other times, every weight stays home.
  moves_from_its_place = if before.stage is :preparing and has_weights_home(before) {
    has_weights_home(after) and after.deck.moves == before.deck.moves
  } else {
    after.deck == before.deck
      or (after.deck.moves.last() is some(move) and deck.is_one_move(before.deck, after.deck, move))
  }

  // After the first run, any change to the weights calls for new drafts. Between runs, those are
  // taken with the weights home.
  renews_drafts = if not before.abandoned.is_empty()
      and starting_loads(after) != starting_loads(before) {
    after.has_stale_drafts
  } else {
    after.has_stale_drafts == before.has_stale_drafts
      or (before.has_stale_drafts and (before.stage is :moving or has_weights_home(before)))
  }

  // A run starts with the weights home, a survey and fresh drafts, and no reading is taken before.
  starts_afresh = before.stage is not :preparing
    or (after.logbook.readings == before.logbook.readings
      and (after.stage is :preparing
        or (has_weights_home(after) and after.survey.is_complete and not after.has_stale_drafts)))

  // No reading is erased or altered, no rejection is undone or reworded, and nothing changes in an
  // abandoned run.
  keeps_record = keeps_readings(before.logbook.readings, after.logbook.readings)
    and after.abandoned == before.abandoned

  stays_begun and moves_from_its_place and renews_drafts and starts_afresh and keeps_record
}

// The run under way is kept just as it stood, after those before it. No weight moves, and the next
// run has none of its moves or readings, and needs its own survey and drafts.
pub spec fn is_abandonment(before: Inclining, after: Inclining) -> Bool {
  run = after.abandoned.last() else return false
  before.stage is :moving
    and after.stage is :preparing
    and after.abandoned == before.abandoned + [run]
    and before.hull.waterline == run.waterline
    and run.deck == before.deck
    and run.logbook == before.logbook
    and after.deck.weights == before.deck.weights
    and after.deck.moves.is_empty()
    and after.logbook.readings.is_empty()
    and not after.survey.is_complete
    and after.has_stale_drafts
}

spec fn starting_loads(inclining: Inclining) -> [Load] {
  inclining.deck.weights.map(weight => weight.start)
}

spec fn has_weights_home(inclining: Inclining) -> Bool {
  every weight in inclining.deck.weights { weight.at == weight.start.tcg }
}

spec fn has_weights_aboard(inclining: Inclining) -> Bool {
  every weight in inclining.deck.weights {
    inclining.hull.particulars is some(given)
      and 2 * weight.at.units.abs() <= given.breadth.units
      and 2 * weight.start.tcg.units.abs() <= given.breadth.units
  }
}

// She has been tilted both ways and returned, both largest tilts are checked, every repeat is in,
// the readings that count agree, the empty ship follows from her own survey and weights, and both
// centers are inside the hull.
spec fn has_earned(tested: Inclining, figures: Outcome) -> Bool {
  test_weights = tested.deck.weights.map(weight => weight.start)
  readiness.is_fully_inclined(tested.deck, tested.logbook)
    and readiness.is_checked_both_ways(tested.logbook)
    and readiness.is_consistent(tested.logbook)
    and tested.survey.is_empty_ship(figures.empty, figures.tested, test_weights)
    and is_inside(figures.tested, tested.hull)
    and is_inside(figures.empty, tested.hull)
}

spec fn is_inside(ship: Load, hull: Hull) -> Bool {
  hull.particulars is some(given)
    and ship.vcg.units >= 0
    and -given.breadth.units <= 2 * ship.tcg.units <= given.breadth.units
    and 0 <= ship.lcg.units <= given.length.units
}
