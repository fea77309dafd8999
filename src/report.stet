// Writes up a test. Until the result is issued, the report has only what was entered and rejected.
import ./abandoned { AbandonedRun }
import ./deck { Deck, Move }
import ./fit { Fit }
import ./hull { Hull, Waterline }
import ./inclining { Inclining }
import ./layout { columns }
import ./logbook { Logbook, Pendulum, Reading, Reason }
import ./outcome { Outcome }
import ./survey { Survey }
import ./units { Load, to_tonne_metres }

// Every rejected reading has a line that gives its number, its cause and the whole of its detail.
// This spells the line out, so that a slip in the code that words it can't change the rule too.
pub spec fn gives_every_reason(written: [Text], logbook: Logbook) -> Bool {
  every reading in logbook.readings {
    if reading.rejection is some(reason) {
      written.has("reading {reading.step} is rejected; {reason.cause.words}: {reason.detail}")
    }
  }
}

pub fn lines(inclining: Inclining) -> List<Text> {
  claim gives_every_reason(result, inclining.logbook)
  claim every run in inclining.abandoned { gives_every_reason(result, run.logbook) }

  abandoned_runs(inclining.abandoned) + present_run(inclining)
}

fn present_run(inclining: Inclining) -> List<Text> {
  claim gives_every_reason(result, inclining.logbook)

  number = inclining.abandoned.size + 1
  moves = split_moves(inclining.deck, inclining.logbook)
  heading: List<Text> = if number > 1 { ["== Run {number}, the present one"] } else { [] }
  entered = section("Hull", particulars(inclining.hull))
    + section("Flotation table", flotation_table(inclining.hull))
    + section("Survey", items(inclining.survey))
    + section("Test weights", weights(inclining.deck))
    + section("Pendulums", pendulums(inclining.logbook))
    + section("Moves and readings", fitted_steps(moves.own, inclining.logbook))
  rejected = section("Rejected readings", rejections(inclining.logbook))
  issued = section("Result", match inclining.stage {
    :finished(figures) => results(figures)
    :preparing | :moving => ["not issued"]
  })

  moves_home(number - 1, moves.home) + heading + entered + rejected + issued
}

fn section(title: Str, body: List<Text>) -> List<Text> {
  heading: List<Text> = ["== {title}"]
  heading + if body.is_empty() { ["none"] } else { body }
}

// The first column is aligned left, and the others right. With no rows there's no heading either.
fn tabulate(heading: List<Text>, rows: List<List<Text>>) -> List<Text> {
  if rows.is_empty() { return [] }
  columns([heading] + rows, List.filled_by(heading.size, i => if i == 0 { :left } else { :right }))
}

const load_heading: List<Text> = ["tonnes", "LCG m", "TCG m", "VCG m"]

fn load_row(name: Str, load: Load) -> List<Text> {
  [name, "{load.mass}", "{load.lcg}", "{load.tcg}", "{load.vcg}"]
}

// ## What was entered

fn particulars(hull: Hull) -> List<Text> {
  given = hull.particulars else return []
  body: List<Text> = [
    "{given.length} m by {given.breadth} m, tabled in water of {given.density} t/m3",
  ]
  if hull.waterline is some(water) { body + drafts(water) } else { body }
}

fn drafts(water: Waterline) -> List<Text> {
  [
    "drafts {water.aft} m aft and {water.forward} m forward, in water of {water.density} t/m3",
    "list {water.list} degrees to starboard",
  ]
}

fn flotation_table(hull: Hull) -> List<Text> {
  tabulate(["draft m", "tonnes", "KM m", "LCB m", "LCF m", "MCT t.m/cm"], hull.rows.map(row => [
    "{row.draft}",
    "{row.displacement}",
    "{row.km}",
    "{row.lcb}",
    "{row.lcf}",
    "{row.mct}",
  ]))
}

fn items(survey: Survey) -> List<Text> {
  tabulate(["item"] + load_heading + ["FSM t.m"], survey.items.map(item => match item.kind {
    :remove => load_row("remove {item.name}", item.load)
    :add => load_row("add {item.name}", item.load)
    :tank(free_surface) => load_row("tank {item.name}", item.load) + ["{free_surface}"]
  }))
}

pub fn weights(deck: Deck, place_heading: Str = "now at m") -> List<Text> {
  tabulate(
    ["weight"] + load_heading + [place_heading],
    deck.weights.map(weight => load_row(weight.name, weight.start) + ["{weight.at}"]),
  )
}

fn pendulums(logbook: Logbook) -> List<Text> {
  logbook.pendulums.map(pendulum => "{pendulum.name} is {pendulum.length} m long")
    + ["a mark may be {logbook.tolerance} mm off the line"]
}

// ## The moves

// A run's deck has the moves that took the weights home after the run before, and then its own.
data Moves { home: [Move], own: [Move] }

// A run starts with a reading, so its own moves are those after that.
fn split_moves(deck: Deck, logbook: Logbook) -> Moves {
  first = logbook.readings.first() else return Moves { home: deck.moves, own: [] }
  at = deck.moves.partition_point(move => move.step < first.step)
  Moves { home: deck.moves[..at], own: deck.moves[at..] }
}

fn moves_home(after_run: Int, moves: [Move]) -> List<Text> {
  if moves.is_empty() { return [] }
  section("Moves home after run {after_run}", moves.flat_map(move => move_row(move)))
}

fn steps(moves: [Move], logbook: Logbook) -> List<Text> {
  tabulate(steps_heading(logbook), in_step_order(moves, logbook, reading_row))
}

// Each reading also has its tilt, and how far it is from the line through those that count.
fn fitted_steps(moves: [Move], logbook: Logbook) -> List<Text> {
  counted = logbook.counted()
  line = if counted.is_empty() { none } else { some(Fit(counted)) }
  rows = in_step_order(moves, logbook, reading => {
    reading_row(reading) + fit_cells(reading, line, logbook.pendulums)
  })

  tabulate(steps_heading(logbook) + ["tilt deg", "off line mm"], rows)
}

fn steps_heading(logbook: Logbook) -> List<Text> {
  ["step", "moment t.m"] + logbook.pendulums.map(pendulum => "{pendulum.name} mm")
}

fn in_step_order(
  moves: [Move],
  logbook: Logbook,
  row_for: fn(Reading) -> List<Text>,
) -> List<List<Text>> {
  rows = moves.map(move => (move.step, move_row(move)))
    + logbook.readings.map(reading => (reading.step, row_for(reading)))
  rows.sorted_by(row => row.0).map(row => row.1)
}

fn move_row(move: Move) -> List<Text> {
  ["{move.step} move {move.weight} from {move.from} to {move.to}"]
}

fn reading_row(reading: Reading) -> List<Text> {
  title = if reading.counts() { "reading" } else { "reading, REJECTED" }
  var cells: List<Text> = ["{reading.step} {title}", "{to_tonne_metres(reading.moment)}"]
  for mark in reading.marks { cells.push("{mark}") }
  cells
}

// There's no line while no reading counts.
fn fit_cells(reading: Reading, fitted: Fit?, hung: [Pendulum]) -> List<Text> {
  line = fitted else return []
  [line.tilt(reading, hung).round_to(2).to_fixed(2), line.largest_deviation(reading).to_fixed(1)]
}

fn rejections(logbook: Logbook) -> List<Text> {
  claim gives_every_reason(result, logbook)

  var body = List<Text>()
  for reading in logbook.readings {
    if reading.rejection is some(reason) { body.push(rejection(reading, reason)) }
  }

  body
}

pub fn rejection(reading: Reading, reason: Reason) -> Text {
  "reading {reading.step} is rejected; {reason.text()}"
}

// ## Abandoned runs

fn abandoned_runs(runs: [AbandonedRun]) -> List<Text> {
  claim every run in runs { gives_every_reason(result, run.logbook) }

  var written = List<Text>()
  for i, run in runs { written += abandoned_run(i + 1, run) }
  written
}

// This is given nothing else of the test, so that nothing later can change what it shows.
fn abandoned_run(number: Int, run: AbandonedRun) -> List<Text> {
  claim gives_every_reason(result, run.logbook)

  moves = split_moves(run.deck, run.logbook)
  moves_home(number - 1, moves.home)
    + section("Run {number}, abandoned", ["remark: {run.remark}"] + drafts(run.waterline))
    + section("Run {number}: test weights", weights(run.deck, "left at m"))
    + section("Run {number}: pendulums", pendulums(run.logbook))
    + section("Run {number}: moves and readings", steps(moves.own, run.logbook))
    + section("Run {number}: rejected readings", rejections(run.logbook))
}

// ## The result

pub fn results(found: Outcome) -> List<Text> {
  heights: List<Text> = [
    "KM {found.km} m, GM {found.gm} m, free surface correction {found.free_surface_correction} m",
  ]
  heights + tabulate(["ship"] + load_heading, [
    load_row("as tested", found.tested),
    load_row("empty", found.empty),
  ])
}
