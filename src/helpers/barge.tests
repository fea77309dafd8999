// The barge that most tests incline. She's a box, 60 m by 12 m, that floats level and has one item
// to survey, so her figures can be worked out by hand. example.tests has the other ship.
import ../inclining { Inclining }
import ../units
import ./dialogue { after, arrange, follow_prompts, obey_with, send, send_all }

pub const table_lines: List<Text> = [
  "HULL 60 12 1.025",
  "ROW 1.5 1107 8.75 30 30 36.9",
  "ROW 2 1476 7 30 30 36.9",
  "ROW 2.5 1845 6.05 30 30 36.9",
]

// She displaces 1476 t, and moving a weight across shifts 73.8 t.m. If her GM is 2.5 m, that tilts
// her by 1 in 50, and swings the pendulums by 100 mm and 80 mm.
pub const prepared_lines: List<Text> = table_lines + [
  "AFLOAT 2 2 1.025 0",
  "REMOVE staging 6.48 40 0 9",
  "SURVEYED",
  "WEIGHT a 7.38 28 -5 4.5",
  "WEIGHT b 7.38 32 -5 4.5",
  "WEIGHT c 7.38 26 5 4.5",
  "WEIGHT d 7.38 34 5 4.5",
  "PENDULUM fore 5",
  "PENDULUM aft 4",
]

pub fn lines_but_weights() -> List<Text> {
  prepared_lines.filter(line => not line.starts_with("WEIGHT"))
}

// The usual eight moves, which take two weights to starboard and back, and two to port and back.
pub const usual_moves: List<Text> = [
  "MOVE a -5 5", "MOVE b -5 5", "MOVE a 5 -5", "MOVE b 5 -5",
  "MOVE c 5 -5", "MOVE d 5 -5", "MOVE c -5 5", "MOVE d -5 5",
]

// Shifting this many kilogram-millimetres swings the fore pendulum by one millimetre.
const moment_per_mm = 738_000

// Returns how many whole millimetres to starboard the weights have swung the fore pendulum.
pub fn true_swing(inclining: Inclining) -> Int { inclining.deck.moment() / moment_per_mm }

// Reads the pendulums of a barge whose GM is 2.5 m. Something else has pushed the fore one `push`
// millimetres to starboard, and any aft one in proportion. Each is then misread by its slip.
pub fn read(edit inclining: Inclining, push: Int = 0, slips: [F64; 2] = [0.0, 0.0]) -> Text {
  swing = F64(inclining.deck.moment()) / F64(moment_per_mm) + F64(push)
  marks = [500.0 + swing + slips[0], 300.0 + 0.8 * swing + slips[1]].map(mark => mark.to_fixed(1))
  hung = inclining.logbook.pendulums.size
  send(edit inclining, "READ {inclining.next_step()} {marks[..hung].join(" ")}")
}

pub const calm: List<Int> = [0, 0, 0, 0, 0, 0, 0, 0, 0]

// Less the weights and the staging, her moments are 43135.2 and 6450.84 t.m.
pub const calm_result =
  "OK the empty ship weighs 1440.000 t; LCG 29.955 m, TCG 0.000 m, VCG 4.480 m"

// Makes as many of the usual moves as there are readings after the first, with a push for each.
pub fn inclined(pushes: [Int]) -> Inclining {
  var inclining = after(prepared_lines + ["BEGIN"])
  for i, push in pushes {
    if i > 0 { send_all(edit inclining, [usual_moves[i - 1]]) }
    expect read(edit inclining, push).starts_with("OK")
  }

  inclining
}

// Takes every weight to each side in turn and then home, with a true reading at each.
pub fn read_largest_tilts(edit inclining: Inclining) {
  homes = inclining.deck.weights.map(weight => weight.start.tcg)
  for side in [units.Position(5), units.Position(-5)] {
    arrange(edit inclining, homes.map(_ => side))
    _ = read(edit inclining)
  }

  arrange(edit inclining, homes)
  _ = read(edit inclining)
}

// Follows the prompts until they say to finish, with a push for each of the run's first readings.
// Returns the moves that they asked for.
pub fn obey(edit inclining: Inclining, pushes: [Int]) -> List<Text> {
  obey_with(edit inclining, (edit ship, _) => {
    push = pushes.get(ship.logbook.readings.size) else 0
    read(edit ship, push)
  })
}

// Follows the prompts as far as they lead, in a wind that never changes. Fore reads 510 and aft 308
// with the weights home.
pub fn steady_run(edit inclining: Inclining) {
  _ = follow_prompts(edit inclining, (edit ship, _) => read(edit ship, 10))
}
