// Writes up a test. Until the result is issued, the report has only what was entered and rejected.
import ./abandoned { AbandonedRun }
import ./deck { Deck, Move }
import ./fit { Fit }
import ./hull { Hull, Waterline }
import ./inclining { Inclining }
import ./layout { columns }
import ./logbook { Logbook, Pendulum, Reading, Reason }
import ./outcome { Outcome }
import ./protocol { Answer }
import ./survey { Survey }
import ./units { Load, to_tonne_metres }

// Every rejected reading has a line that gives its number, its cause and the whole of its detail.
// This spells the line out, so that a slip in the code that words it can't change the rule too.
pub spec fn gives_every_reason(written: [Text], logbook: Logbook) -> Bool {
  every reading in logbook.readings {
    if reading.rejection is some(reason) {
      written.has("reading {reading.step} is rejected; {reason.cause.words}: {reason.detail}")
    }
  }
}

pub fn lines(inclining: Inclining) -> List<Text> {
  claim gives_every_reason(result, inclining.logbook)
  claim every run in inclining.abandoned { gives_every_reason(result, run.logbook) }

  earlier_runs(inclining) + present_run(inclining)
}

fn present_run(inclining: Inclining) -> List<Text> {
  claim gives_every_reason(result, inclining.logbook)

  entered = section("Hull", particulars(inclining.hull))
    + section("Flotation table", flotation_table(inclining.hull))
    + section("Survey", items(inclining.survey))
    + section("Test weights", weights(inclining.deck))
    + section("Pendulums", pendulums(inclining.logbook))
    + section("Moves and readings", steps(inclining.deck, inclining.logbook, is_fitted: true))
  rejected = section("Rejected readings", rejections(inclining.logbook))
  entered + rejected + section("Result", match inclining.stage {
    :finished(issued) => results(issued)
    :preparing | :moving => ["not issued"]
  })
}

fn section(title: Str, body: List<Text>) -> List<Text> {
  heading: List<Text> = ["== {title}"]
  heading + if body.is_empty() { ["none"] } else { body }
}

// The first column is aligned left, and the others right. With no rows there's no heading either.
fn tabulate(heading: List<Text>, rows: List<List<Text>>) -> List<Text> {
  if rows.is_empty() { return [] }
  columns([heading] + rows, List.filled_by(heading.size, i => if i == 0 { :left } else { :right }))
}

const load_heading: List<Text> = ["tonnes", "LCG m", "TCG m", "VCG m"]

fn load_row(name: Str, load: Load) -> List<Text> {
  [name, "{load.mass}", "{load.lcg}", "{load.tcg}", "{load.vcg}"]
}

// ## What was entered

fn particulars(hull: Hull) -> List<Text> {
  given = hull.particulars else return []
  body: List<Text> = [
    "{given.length} m by {given.breadth} m, tabled in water of {given.density} t/m3",
  ]
  if hull.waterline is some(water) { body + drafts(water) } else { body }
}

fn drafts(water: Waterline) -> List<Text> {
  [
    "drafts {water.aft} m aft and {water.forward} m forward, in water of {water.density} t/m3",
    "list {water.list} degrees to starboard",
  ]
}

fn flotation_table(hull: Hull) -> List<Text> {
  tabulate(["draft m", "tonnes", "KM m", "LCB m", "LCF m", "MCT t.m/cm"], hull.rows.map(row => [
    "{row.draft}",
    "{row.displacement}",
    "{row.km}",
    "{row.lcb}",
    "{row.lcf}",
    "{row.mct}",
  ]))
}

fn items(survey: Survey) -> List<Text> {
  tabulate(["item"] + load_heading + ["FSM t.m"], survey.items.map(item => match item.kind {
    :remove => load_row("remove {item.name}", item.load)
    :add => load_row("add {item.name}", item.load)
    :tank(free_surface) => load_row("tank {item.name}", item.load) + ["{free_surface}"]
  }))
}

pub fn weights(deck: Deck, place_heading: Str = "now at m") -> List<Text> {
  tabulate(
    ["weight"] + load_heading + [place_heading],
    deck.weights.map(weight => load_row(weight.name, weight.start) + ["{weight.at}"]),
  )
}

fn pendulums(logbook: Logbook) -> List<Text> {
  logbook.pendulums.map(pendulum => "{pendulum.name} is {pendulum.length} m long")
    + ["a mark may be {logbook.tolerance} mm off the line"]
}

// ## The moves

// A run starts with a reading, so any moves before that took the last run's weights home.
fn is_move_home(move: Move, logbook: Logbook) -> Bool {
  first = logbook.readings.first() else return true
  move.step < first.step
}

fn steps(deck: Deck, logbook: Logbook, is_fitted: Bool) -> List<Text> {
  counted = logbook.counted()
  line = if is_fitted and not counted.is_empty() { some(Fit(counted)) } else { none }
  fit_heading: List<Text> = if is_fitted { ["tilt deg", "off line mm"] } else { [] }
  own_moves = deck.moves.filter(move => not is_move_home(move, logbook))
  rows = own_moves.map(move => (move.step, move_row(move)))
    + logbook.readings.map(reading => (reading.step, reading_row(reading, line, logbook.pendulums)))
  marks = logbook.pendulums.map(pendulum => "{pendulum.name} mm")
  tabulate(
    ["step", "moment t.m"] + marks + fit_heading,
    rows.sorted_by(row => row.0).map(row => row.1),
  )
}

fn move_row(move: Move) -> List<Text> {
  ["{move.step} move {move.weight} from {move.from} to {move.to}"]
}

fn reading_row(reading: Reading, fitted: Fit?, hung: [Pendulum]) -> List<Text> {
  title = if reading.counts() { "reading" } else { "reading, REJECTED" }
  var cells: List<Text> = ["{reading.step} {title}", "{to_tonne_metres(reading.moment)}"]
  for mark in reading.marks { cells.push("{mark}") }
  if fitted is some(line) {
    cells.push(line.tilt(reading, hung).round_to(2).to_fixed(2))
    cells.push(line.largest_deviation(reading).to_fixed(1))
  }

  cells
}

fn rejections(logbook: Logbook) -> List<Text> {
  claim gives_every_reason(result, logbook)

  var body = List<Text>()
  for reading in logbook.readings {
    if reading.rejection is some(reason) { body.push(rejection(reading, reason)) }
  }

  body
}

pub fn rejection(reading: Reading, reason: Reason) -> Text {
  "reading {reading.step} is rejected; {reason.text()}"
}

// ## Abandoned runs

// Returns nothing for a test that has never been abandoned.
fn earlier_runs(inclining: Inclining) -> List<Text> {
  claim every run in inclining.abandoned { gives_every_reason(result, run.logbook) }

  var written = List<Text>()
  for i, run in inclining.abandoned {
    written += abandoned_run(i + 1, run)
    written += match inclining.abandoned.get(i + 1) {
      some(next) => moves_home(i + 1, next.deck, next.logbook)
      none =>
        moves_home(i + 1, inclining.deck, inclining.logbook) + ["== Run {i + 2}, the present one"]
    }
  }

  written
}

// This is given nothing else of the test, so that nothing later can change what it shows.
fn abandoned_run(number: Int, run: AbandonedRun) -> List<Text> {
  claim gives_every_reason(result, run.logbook)

  section("Run {number}, abandoned", ["remark: {run.remark}"] + drafts(run.waterline))
    + section("Run {number}: test weights", weights(run.deck, "left at m"))
    + section("Run {number}: pendulums", pendulums(run.logbook))
    + section("Run {number}: moves and readings", steps(run.deck, run.logbook, is_fitted: false))
    + section("Run {number}: rejected readings", rejections(run.logbook))
}

// The deck and the logbook are those of the next run.
fn moves_home(number: Int, deck: Deck, logbook: Logbook) -> List<Text> {
  moves = deck.moves.filter(move => is_move_home(move, logbook))
  if moves.is_empty() { return [] }
  section("Moves home after run {number}", moves.flat_map(move => move_row(move)))
}

// ## The result

pub fn preview(figures: Outcome) -> Answer {
  Answer { summary: "preview, not issued: {figures.summary()}", details: results(figures) }
}

fn results(found: Outcome) -> List<Text> {
  heights: List<Text> = [
    "KM {found.km} m, GM {found.gm} m, free surface correction {found.free_surface_correction} m",
  ]
  heights + tabulate(["ship"] + load_heading, [
    load_row("as tested", found.tested),
    load_row("empty", found.empty),
  ])
}
