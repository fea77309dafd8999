// Marks that are misread in a way that leans, and so turns the lines further than random slips do.
import ./helpers/barge { read, read_largest_tilts }
import ./helpers/dialogue { follow_prompts, next_prompt, send, send_all }
import ./helpers/drawn { begun_with, Excess, NarrowToleranceMm, Stack, ToleranceMm }
import ./inclining { Inclining }
import ./units

// Beyond some moment one pendulum is misread to starboard and the other to port, and before it the
// other way about.
data Lean { slip: F64, pivot: Int }

// The pivot is this many half weights to starboard.
type HalfWeights = Int where -4 <= it <= 4

fn Lean.new(slip: F64, halves: HalfWeights) -> Lean {
  Lean { slip, pivot: halves * 33 * units.tonne_metre }
}

fn Lean.slips(self, ship: Inclining) -> [F64; 2] {
  if ship.deck.moment() > @pivot { [@slip, -@slip] } else { [-@slip, @slip] }
}

test "what pushes the whole ship is never blamed on a pendulum" (
  port: Stack,
  starboard: Stack,
  tolerance: ToleranceMm,
  excess: Excess,
  when: u8,
  pivot: HalfWeights,
) {
  lean = Lean(each(-0.45, 0.45) * F64(tolerance), pivot)
  spoiled = Int(when) % (2 * (port.size + starboard.size) + 1)
  push = each(-1, 1) * (6 * tolerance + excess)

  var inclining = begun_with(port, starboard, tolerance)
  _ = follow_prompts(edit inclining, (edit ship, _) => {
    [fore, aft] = lean.slips(ship)
    if ship.logbook.readings.size == spoiled {
      read(edit ship, push, [-fore, -aft])
    } else {
      read(edit ship, 0, [fore, aft])
    }
  })

  expect inclining.logbook.readings[spoiled].rejection?.cause is some(:wind | :mooring)
}

test "after marks that lean, the prompts lead to a result with no figure made up" (
  port: Stack,
  starboard: Stack,
  tolerance: NarrowToleranceMm,
  pivot: HalfWeights,
) {
  lean = Lean(each(-0.75, -0.45, 0.45, 0.75) * F64(tolerance), pivot)
  usual_readings = 2 * (port.size + starboard.size) + 1

  var inclining = begun_with(port, starboard, tolerance)
  _ = follow_prompts(edit inclining, (edit ship, _) => {
    is_first_round = ship.logbook.readings.size < usual_readings
    read(edit ship, 0, if is_first_round { lean.slips(ship) } else { [0.0, 0.0] })
  })

  for _ in 0..3 {
    if not next_prompt(inclining).contains("MOVE and READ again") { break }
    read_largest_tilts(edit inclining)
    _ = follow_prompts(edit inclining, (edit ship, _) => read(edit ship))
  }

  expect next_prompt(inclining).starts_with("FINISH")
}

// Each mark is within 2.5 mm of where its pendulum hung, and both lengths are right.
test "where slips make the pendulums disagree, the prompt offers more than a change of length" {
  var inclining = begun_with([6_940, 6_865], [6_041, 5_904], 5)
  send_all(edit inclining, [
    "READ 1 497.5 302.5",
    "MOVE p0 -5 5",
    "READ 3 596.5 372.8",
    "MOVE p1 -5 5",
    "READ 5 689.5 447.2",
    "MOVE p0 5 -5",
    "READ 7 595.5 372",
    "MOVE p1 5 -5",
    "READ 9 497.5 302.5",
    "MOVE s0 5 -5",
    "READ 11 415.7 237",
    "MOVE s0 -5 5",
    "READ 13 497.5 302.5",
  ])
  expect send(edit inclining, "FINISH").contains("the pendulums show different tilts")
  expect next_prompt(inclining).contains("MOVE and READ again")
}
