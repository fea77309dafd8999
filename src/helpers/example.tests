// The ship of examples/barge.txt. She has the hull, weights, pendulums and GM of the one in
// barge.tests, so its `read` suits her too. But she's trimmed and listed, and has more to survey.
import ../inclining { Inclining }
import ./dialogue { after }

const file: Str = embed "../../examples/barge.txt"

// The file's lines that come after its NEW and before its FINISH.
pub fn lines() -> List<Text> {
  file.cut_text("FINISH").0.lines()[1..].map(line => copy line)
}

// What FINISH issues after those lines.
pub const figures = "the empty ship weighs 1402.000 t; LCG 30.261 m, TCG 0.009 m, VCG 4.482 m"

// The reply to FINISH when her readings are true. The file's have slips, which change the VCG.
pub const true_result =
  "OK the empty ship weighs 1402.000 t; LCG 30.261 m, TCG 0.009 m, VCG 4.484 m"

pub const drafts = "AFLOAT 2.05 1.95 1.025 0.2"

// A correction to those drafts, and what FINISH issues after her lines and that.
pub const fresh_water = "AFLOAT 2.05 1.95 1.000 0.2"

pub const fresh_water_figures =
  "the empty ship weighs 1366.000 t; LCG 30.275 m, TCG 0.009 m, VCG 4.416 m"

// Returns the lines before the first that begins with these words, and those from it on.
pub fn split_at(words: Str) -> (List<Text>, List<Text>) {
  all = lines()
  at = all.find_where(line => "{line} ".starts_with("{words} ")) else panic("no line has {words}")
  (copy all[..at], copy all[at..])
}

// Returns her test just after the first line that begins with these words, such as "READ 5".
pub fn through(words: Str) -> Inclining {
  (before, rest) = split_at(words)
  after(before + [rest[0]])
}

// ## With other pendulums or weights

// Her lines with no aft pendulum, and with this length for the fore one.
pub fn lines_with_fore_alone(length: Str) -> List<Text> {
  lines().filter(line => not line.starts_with("PENDULUM aft")).map(line => {
    if line.starts_with("PENDULUM") { return "PENDULUM fore {length}" }
    if line.starts_with("READ") { copy line.cut_last(' ').0 } else { line }
  })
}

// Returns her test just after BEGIN, with these lines for its weights.
pub fn with_weights(weights: List<Text>) -> Inclining {
  after(split_at("WEIGHT").0 + weights + ["PENDULUM fore 5", "PENDULUM aft 4", "BEGIN"])
}

pub fn with_b(tonnes: Str) -> Inclining {
  with_weights([
    "WEIGHT a 7.38 28 -5 4.5",
    "WEIGHT b {tonnes} 32 -5 4.5",
    "WEIGHT c 7.38 26 5 4.5",
    "WEIGHT d 7.38 34 5 4.5",
  ])
}

pub fn with_a_and_c(a_tonnes: Str, c_tonnes: Str) -> Inclining {
  with_weights(["WEIGHT a {a_tonnes} 28 -5 4.5", "WEIGHT c {c_tonnes} 26 5 4.5"])
}

// The reply to FINISH when a and c are 7.38 t each, and the readings are true.
pub const two_weights_result =
  "OK the empty ship weighs 1416.760 t; LCG 30.290 m, TCG 0.009 m, VCG 4.485 m"

// Takes a straight across and back, and then c, with these marks at the two tilts.
pub fn one_tilt_each_way(starboard_marks: Str, port_marks: Str) -> List<Text> {
  [
    "READ 1 500 300",
    "MOVE a -5 5",
    "READ 3 {starboard_marks}",
    "MOVE a 5 -5",
    "READ 5 500 300",
    "MOVE c 5 -5",
    "READ 7 {port_marks}",
    "MOVE c -5 5",
    "READ 9 500 300",
  ]
}
