// Writes up a test. Until the result is issued, the report has only what was entered and rejected.
import ./deck { Deck, Move }
import ./fit { Fit }
import ./hull { Hull }
import ./inclining { Inclining }
import ./layout { columns }
import ./logbook { Logbook, Pendulum, Reading, Reason }
import ./outcome { Outcome }
import ./survey { Survey }
import ./units { Load, to_tonne_metres }

// Every rejected reading has a line that gives its number, its cause and the whole of its detail.
// This spells the line out, so that a slip in the code that words it can't change the rule too.
pub spec fn gives_every_reason(written: [Text], logbook: Logbook) -> Bool {
  every reading in logbook.readings {
    if reading.rejection is some(reason) {
      written.has("reading {reading.step} is rejected; {reason.cause.words}: {reason.detail}")
    }
  }
}

pub fn lines(inclining: Inclining) -> List<Text> {
  claim gives_every_reason(result, inclining.logbook)

  entered = section("Hull", particulars(inclining.hull))
    + section("Flotation table", flotation_table(inclining.hull))
    + section("Survey", items(inclining.survey))
    + section("Test weights", weights(inclining.deck))
    + section("Pendulums", pendulums(inclining.logbook))
    + section("Moves and readings", steps(inclining.deck, inclining.logbook))
  rejected = section("Rejected readings", rejections(inclining.logbook))
  entered + rejected + section("Result", match inclining.stage {
    :finished(issued) => results(issued)
    :preparing | :moving => ["not issued"]
  })
}

fn section(title: Str, body: List<Text>) -> List<Text> {
  heading: List<Text> = ["== {title}"]
  heading + if body.is_empty() { ["none"] } else { body }
}

// The first column is aligned left, and the others right. With no rows there's no heading either.
fn tabulate(heading: List<Text>, rows: List<List<Text>>) -> List<Text> {
  if rows.is_empty() { return [] }
  columns([heading] + rows, List.filled_by(heading.size, i => if i == 0 { :left } else { :right }))
}

const load_heading: List<Text> = ["tonnes", "LCG m", "TCG m", "VCG m"]

fn load_row(name: Str, load: Load) -> List<Text> {
  [name, "{load.mass}", "{load.lcg}", "{load.tcg}", "{load.vcg}"]
}

// ## What was entered

fn particulars(hull: Hull) -> List<Text> {
  given = hull.particulars else return []
  var body: List<Text> = [
    "{given.length} m by {given.breadth} m, tabled in water of {given.density} t/m3",
  ]
  if hull.waterline is some(water) {
    body.push(
      "drafts {water.aft} m aft and {water.forward} m forward, in water of {water.density} t/m3"
    )
    body.push("list {water.list} degrees to starboard")
  }

  body
}

fn flotation_table(hull: Hull) -> List<Text> {
  tabulate(["draft m", "tonnes", "KM m", "LCB m", "LCF m", "MCT t.m/cm"], hull.rows.map(row => [
    "{row.draft}",
    "{row.displacement}",
    "{row.km}",
    "{row.lcb}",
    "{row.lcf}",
    "{row.mct}",
  ]))
}

fn items(survey: Survey) -> List<Text> {
  tabulate(["item"] + load_heading + ["FSM t.m"], survey.items.map(item => match item.kind {
    :remove => load_row("remove {item.name}", item.load)
    :add => load_row("add {item.name}", item.load)
    :tank(free_surface) => load_row("tank {item.name}", item.load) + ["{free_surface}"]
  }))
}

pub fn weights(deck: Deck) -> List<Text> {
  tabulate(
    ["weight"] + load_heading + ["now at m"],
    deck.weights.map(weight => load_row(weight.name, weight.start) + ["{weight.at}"]),
  )
}

fn pendulums(logbook: Logbook) -> List<Text> {
  logbook.pendulums.map(pendulum => "{pendulum.name} is {pendulum.length} m long")
    + ["a mark may be {logbook.tolerance} mm off the line"]
}

// ## The moves

fn steps(deck: Deck, logbook: Logbook) -> List<Text> {
  counted = logbook.counted()
  line = if counted.is_empty() { none } else { some(Fit(counted)) }
  rows = deck.moves.map(move => (move.step, move_row(move)))
    + logbook.readings.map(reading => (reading.step, reading_row(reading, line, logbook.pendulums)))
  marks = logbook.pendulums.map(pendulum => "{pendulum.name} mm")
  tabulate(
    ["step", "moment t.m"] + marks + ["tilt deg", "off line mm"],
    rows.sorted_by(row => row.0).map(row => row.1),
  )
}

fn move_row(move: Move) -> List<Text> {
  ["{move.step} move {move.weight} from {move.from} to {move.to}"]
}

fn reading_row(reading: Reading, fitted: Fit?, hung: [Pendulum]) -> List<Text> {
  title = if reading.counts() { "reading" } else { "reading, REJECTED" }
  var cells: List<Text> = ["{reading.step} {title}", "{to_tonne_metres(reading.moment)}"]
  for mark in reading.marks { cells.push("{mark}") }
  if fitted is some(line) {
    cells.push(line.tilt(reading, hung).round_to(2).to_fixed(2))
    cells.push(line.largest_deviation(reading).to_fixed(1))
  }

  cells
}

fn rejections(logbook: Logbook) -> List<Text> {
  claim gives_every_reason(result, logbook)

  var body = List<Text>()
  for reading in logbook.readings {
    if reading.rejection is some(reason) { body.push(rejection(reading, reason)) }
  }

  body
}

pub fn rejection(reading: Reading, reason: Reason) -> Text {
  "reading {reading.step} is rejected; {reason.text()}"
}

// ## The result

fn results(issued: Outcome) -> List<Text> {
  heights: List<Text> = [
    "KM {issued.km} m, GM {issued.gm} m, free surface correction {issued.free_surface_correction} m",
  ]
  heights + tabulate(["ship"] + load_heading, [
    load_row("as tested", issued.tested),
    load_row("empty", issued.empty),
  ])
}
