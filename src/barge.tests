// Helpers for tests, which hold a dialogue with no network or disk. Their ship is a box, 60 m by
// 12 m, whose figures can be worked out by hand.
import ./commands
import ./guide
import ./inclining { Inclining }
import ./protocol
import ./report

pub const table_lines: List<Text> = [
  "HULL 60 12 1.025",
  "ROW 1.5 1107 8.75 30 30 36.9",
  "ROW 2 1476 7 30 30 36.9",
  "ROW 2.5 1845 6.05 30 30 36.9",
]

// She displaces 1476 t, and moving a weight across shifts 73.8 t.m. If her GM is 2.5 m, that tilts
// her by 1 in 50, and swings the pendulums by 100 mm and 80 mm.
pub const prepared_lines: List<Text> = table_lines + [
  "AFLOAT 2 2 1.025 0",
  "REMOVE staging 6.48 40 0 9",
  "SURVEYED",
  "WEIGHT a 7.38 28 -5 4.5",
  "WEIGHT b 7.38 32 -5 4.5",
  "WEIGHT c 7.38 26 5 4.5",
  "WEIGHT d 7.38 34 5 4.5",
  "PENDULUM fore 5",
  "PENDULUM aft 4",
]

// Returns the reply without its prompt. As in the server, a refused command's draft is discarded.
pub fn send(edit inclining: Inclining, line: Str) -> Text {
  var draft = copy inclining
  answer = match protocol.parse(line) {
    :command(command) => commands.run(edit draft, command, none)
    :preview => report.preview(draft.preview())
    else => panic("that isn't a command")
  } catch refusal {
    return protocol.refused(refusal).trim_end()
  }

  inclining = draft
  protocol.ok(answer).trim_end()
}

pub fn send_all(edit inclining: Inclining, lines: [Text]) {
  for line in lines { expect send(edit inclining, line).first_bytes(3) == "OK " }
}

pub fn after(lines: [Text]) -> Inclining {
  var inclining = Inclining("Barge")
  send_all(edit inclining, lines)
  inclining
}

// The usual eight moves, which take two weights to starboard and back, and two to port and back.
pub const usual_moves: List<Text> = [
  "MOVE a -5 5", "MOVE b -5 5", "MOVE a 5 -5", "MOVE b 5 -5",
  "MOVE c 5 -5", "MOVE d 5 -5", "MOVE c -5 5", "MOVE d -5 5",
]

// Reads the pendulums of a barge whose GM is 2.5 m. Something else has pushed the fore one `push`
// millimetres to starboard, and the aft one in proportion. Each is then misread by its slip.
pub fn read(edit inclining: Inclining, push: Int = 0, slips: [F64; 2] = [0.0, 0.0]) -> Text {
  swing = F64(inclining.deck.moment()) / 738_000.0 + F64(push)
  (fore, aft) = (500.0 + swing + slips[0], 300.0 + 0.8 * swing + slips[1])
  send(edit inclining, "READ {inclining.next_step()} {fore.to_fixed(1)} {aft.to_fixed(1)}")
}

pub const calm: List<Int> = [0, 0, 0, 0, 0, 0, 0, 0, 0]

// Less the weights and the staging, her moments are 43135.2 and 6450.84 t.m.
pub const calm_result =
  "OK the empty ship weighs 1440.000 t; LCG 29.955 m, TCG 0.000 m, VCG 4.480 m"

// Makes as many of the usual moves as there are readings after the first, with a push for each.
pub fn inclined(pushes: [Int]) -> Inclining {
  var inclining = after(prepared_lines + ["BEGIN"])
  for i, push in pushes {
    if i > 0 { send_all(edit inclining, [usual_moves[i - 1]]) }
    expect read(edit inclining, push).starts_with("OK")
  }

  inclining
}

const example_text: Str = embed "../examples/barge.txt"

// The lines of examples/barge.txt that come after its NEW and before its FINISH.
pub fn example_lines() -> List<Text> {
  example_text.cut_text("FINISH").0.lines()[1..].map(line => copy line)
}

// What FINISH issues after those lines.
pub const usual_figures = "the empty ship weighs 1402.000 t; LCG 30.261 m, TCG 0.009 m, VCG 4.482 m"

// Those lines with no aft pendulum, and with this length for the fore one.
pub fn example_with_fore_alone(length: Str) -> List<Text> {
  example_lines().filter(line => not line.starts_with("PENDULUM aft")).map(line => {
    if line.starts_with("PENDULUM") { return "PENDULUM fore {length}" }
    if line.starts_with("READ") { copy line.cut_last(' ').0 } else { line }
  })
}

pub fn example_before_readings() -> Inclining {
  lines = example_lines()
  after(lines[..=lines.find("BEGIN") else panic("it has a BEGIN")])
}

// That barge just after one of its readings.
pub fn example_through(step: Int) -> Inclining {
  lines = example_lines()
  at = lines.find_where(line => line.starts_with("READ {step} ")) else panic("no such reading")
  after(lines[..=at])
}

pub const drafts = "AFLOAT 2.05 1.95 1.025 0.2"

// Makes the moves and takes the readings that the prompts name, in a wind that never changes.
pub fn steady_run(edit inclining: Inclining) {
  loop {
    prompt = guide.next_step(inclining)
    swing = 10.0 + F64(inclining.deck.moment()) / 738_000.0
    marks = [500.0 + swing, 300.0 + 0.8 * swing].map(mark => mark.to_fixed(1))
    line = match prompt.words().list() {
      ["MOVE", weight, from, to, ..] if from.to_float() is not none => "MOVE {weight} {from} {to}"
      ["READ", step, ..] => "READ {step} {marks[..inclining.logbook.pendulums.size].join(" ")}"
      else => return
    }

    send_all(edit inclining, [line])
  }
}

// What a steady run gives for that barge. The example's own slips make the VCG 4.482 m.
pub const example_result =
  "OK the empty ship weighs 1402.000 t; LCG 30.261 m, TCG 0.009 m, VCG 4.484 m"

// That barge just after BEGIN, with these lines for its weights.
pub fn example_with(weights: List<Text>) -> Inclining {
  lines = example_lines()
  first_weight = lines.find_where(line => line.starts_with("WEIGHT")) else panic("it has weights")
  after(copy lines[..first_weight] + weights + ["PENDULUM fore 5", "PENDULUM aft 4", "BEGIN"])
}

pub fn example_with_b(tonnes: Str) -> Inclining {
  example_with([
    "WEIGHT a 7.38 28 -5 4.5",
    "WEIGHT b {tonnes} 32 -5 4.5",
    "WEIGHT c 7.38 26 5 4.5",
    "WEIGHT d 7.38 34 5 4.5",
  ])
}

pub fn example_with_a_and_c(a_tonnes: Str, c_tonnes: Str) -> Inclining {
  example_with(["WEIGHT a {a_tonnes} 28 -5 4.5", "WEIGHT c {c_tonnes} 26 5 4.5"])
}

// That's when a and c are 7.38 t each.
pub const two_weights_result =
  "OK the empty ship weighs 1416.760 t; LCG 30.290 m, TCG 0.009 m, VCG 4.485 m"

// Takes a straight across and back, and then c, with these marks at the two tilts.
pub fn one_tilt_each_way(starboard_marks: Str, port_marks: Str) -> List<Text> {
  [
    "READ 1 500 300",
    "MOVE a -5 5",
    "READ 3 {starboard_marks}",
    "MOVE a 5 -5",
    "READ 5 500 300",
    "MOVE c 5 -5",
    "READ 7 {port_marks}",
    "MOVE c -5 5",
    "READ 9 500 300",
  ]
}
