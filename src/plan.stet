// Chooses which weight should go where next. guide.stet puts that into words.
import ./deck { Arrangement, Deck, Weight }
import ./logbook { Logbook, Reading }
import ./readiness { Side }
import ./units { Length, Metres, Name, Position }

// A move that hasn't been made yet, from where the weight now stands.
pub data Shift { weight: Weight, to: Metres }

// Returns none if every weight is at its place already.
pub fn move_toward(places: Arrangement, deck: Deck) -> Shift? {
  for i, weight in deck.weights {
    if weight.at != places[i] { return Shift { weight, to: places[i] } }
  }

  none
}

pub fn move_home(deck: Deck) -> Shift {
  weight = deck.weights.first_where(weight => not weight.is_home()) else panic("a weight is away")
  Shift { weight, to: weight.start.tcg }
}

// ## The usual pattern

// Returns none if she's on her way back from this side, or no weight is left to cross.
pub fn move_further(side: Side, deck: Deck, logbook: Logbook) -> Shift? {
  crossing = deck.weights.filter(weight => side.sign * weight.start.tcg.units < 0)
  stopping = weight_to_stop(crossing)
  to_cross =
    crossing.filter(weight => weight.is_home() or (weight.name == stopping and weight.at == 0))
  so_far = side.sign * deck.moment()
  reach = so_far + to_cross.sum(
    weight => weight.start.mass.units * (weight.at.units + weight.start.tcg.units).abs()
  )
  furthest = logbook.counted().map(earlier => side.sign * earlier.moment).max() else so_far

  // A repeat may have called her back before she had tilted far enough.
  was_cut_short = furthest < reach and lacks_tilt(side, logbook)
  if furthest > so_far and not was_cut_short { return none }
  weight = try to_cross.first()
  must_stop = weight.name == stopping and weight.is_home()
  Shift { weight, to: if must_stop { 0 } else { -weight.start.tcg } }
}

// Returns the weight, if any, whose one move would take her from too little tilt for a check to too
// much. It stops on the centerline, which is always in between. That's on the way out, since tilts
// that moorings hold would outvote a check that came after them.
fn weight_to_stop(crossing: [Weight]) -> Name? {
  moments = crossing.map(weight => 2 * weight.start.mass.units * weight.start.tcg.units.abs())
  largest = moments.sum()
  var so_far = 0
  for i, moment in moments {
    so_far += moment
    if readiness.is_check(so_far, largest) { return none }
    if 2 * so_far > largest { return crossing[i].name }
  }

  none
}

fn lacks_tilt(side: Side, logbook: Logbook) -> Bool {
  upright = logbook.counted().last_where(earlier => earlier.moment == 0) else return false
  not readiness.has_tilted(side, upright, logbook)
}

// ## A check that the usual pattern didn't give

// A move toward the check of the reading with this step.
pub data CheckingShift { shift: Shift, checked_step: Int }

// Returns none unless one of these sides lacks its check, and she's home or on her way to it. From
// anywhere else she comes home first, which may well give the check.
pub fn move_to_check(
  sides: [Side],
  deck: Deck,
  logbook: Logbook,
  breadth: Length,
) -> CheckingShift? {
  weights = deck.weights
  side = try sides.first_where(each_side => not readiness.is_checked(each_side, logbook))
  largest = try readiness.largest_tilt(side, logbook)
  places = try places_for_check(side, largest, weights, breadth)

  is_on_her_way = every i in 0..weights.size { weights[i].is_home() or weights[i].at == places[i] }
  if not is_on_her_way { return none }
  CheckingShift { shift: try move_toward(places, deck), checked_step: largest.step }
}

// Makes three attempts, and returns the first that gives a check.
fn places_for_check(
  side: Side,
  largest: Reading,
  weights: [Weight],
  breadth: Length,
) -> Arrangement? {
  most = side.sign * largest.moment
  edge = breadth.units / 2  // A saved test's HULL may be too narrow for that reading.

  // It's best to take no weight further out than it was for that reading.
  as_before = largest.arrangement.map(place => min(side.sign * place.units, edge))
  half_as_before = aim_at(most / 2, side, weights, as_before)
  if half_as_before.pairs_with(most) { return half_as_before.places }

  anywhere = List.filled(weights.size, edge)
  half_anywhere = aim_at(most / 2, side, weights, anywhere)
  if half_anywhere.pairs_with(most) { return half_anywhere.places }

  // If a millimetre's travel is too coarse for half, the old largest tilt can check a new one.
  double = aim_at(2 * most, side, weights, anywhere)
  if double.pairs_with(most) { double.places } else { none }
}

// Places for the weights, and the moment that they would shift to one side.
data Tilt { places: Arrangement, moment: Int }

fn Tilt.pairs_with(self, other_moment: Int) -> Bool {
  readiness.is_check(@moment, other_moment) or readiness.is_check(other_moment, @moment)
}

// Takes each weight in turn toward this side, until the moment is as near to the aim as it can be.
// Each weight's limit is in millimetres to that side of the centerline.
fn aim_at(aim: Int, side: Side, weights: [Weight], limits: [Int]) -> Tilt {
  var tilt = Tilt { places: [], moment: 0 }
  for i, weight in weights {
    (mass, home) = (weight.start.mass.units, side.sign * weight.start.tcg.units)
    travel = max(0, min((aim - tilt.moment + mass / 2) / mass, limits[i] - home))
    tilt.moment += mass * travel
    tilt.places.push(Position(Metres.units(side.sign * (home + travel))))
  }

  tilt
}
