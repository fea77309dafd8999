// One ship's inclining test, and the order in which its parts may be done. The rules that its
// claims refer to are in inclining_rules.stet.
part inclining_rules

import server/store
import ./abandoned { AbandonedRun }
import ./deck { Deck, max_moves, Move, OutOfMoves }
import ./hull { Flotation, Hull, Particulars, Waterline }
import ./logbook { keeps_readings, Logbook, max_readings, OutOfReadings, Pendulum, Reading, Reason }
import ./outcome { Outcome }
import ./readiness
import ./refusal { Refusal }
import ./screening
import ./survey { Item, Survey }
import ./twins
import ./units { Label, Load, Mark, Name, Position, Tolerance }

const max_runs = 10

// ABANDON goes back to preparing, though the weights may still have to come home.
pub type Stage = preparing | moving | finished(Outcome)

// The deck and the logbook are the present run's. Its moves start with those that took the last
// run's weights home.
pub type Inclining {
  pub readonly ship: Label,
  pub readonly stage: Stage = :preparing,
  pub readonly hull: Hull = Hull(),
  pub readonly survey: Survey = Survey(),
  pub readonly deck: Deck = Deck(),
  pub readonly logbook: Logbook = Logbook(),
  pub readonly abandoned: List<AbandonedRun> = [],
  // Whether the last AFLOAT came before an ABANDON, or before a later change to the weights.
  pub readonly has_stale_drafts: Bool = false,
}
  claim every method except [hull_to_edit, survey_to_edit] { may_become(old self, self) }

pub Inclining is store.Row

pub fn Inclining.new(ship: Label) -> Inclining { Inclining { ship } }

fn Inclining.check_unfinished(self) {
  if @stage is :finished(_) {
    fail Refusal(:late, "the result has been issued, so nothing can change")
  }
}

fn Inclining.check_preparing(self) {
  if @stage is not :preparing {
    fail Refusal(:late, "that can't change once the moves have begun")
  }
}

fn Inclining.check_moving(self) {
  @check_unfinished()
  if @stage is :preparing { fail Refusal(:early, "BEGIN the moves first") }
}

pub fn Inclining.is_first_run(self) -> Bool { @abandoned.is_empty() }

// Returns whether an abandoned run has left a weight that isn't home yet.
pub fn Inclining.is_returning(self) -> Bool { @stage is :preparing and not @deck.is_as_started() }

fn Inclining.check_returned(self) {
  if @is_returning() {
    fail Refusal(:early, "MOVE every weight back to where it started first")
  }
}

// ## Preparing

// The hull and the survey play no part in judging a reading, so they can be corrected after BEGIN.
pub fn Inclining.hull_to_edit(edit self) -> edit Hull fails Refusal {
  @check_unfinished()
  @hull
}

pub fn Inclining.survey_to_edit(edit self) -> edit Survey fails Refusal {
  @check_unfinished()
  @survey
}

pub fn Inclining.set_particulars(edit self, particulars: Particulars) {
  // A correction leaves room to repeat any reading of this run.
  claim if succeeds {
    every reading in @logbook.readings {
      every place in reading.arrangement { 2 * place.units.abs() <= particulars.breadth.units }
    }
  }

  @check_unfinished()
  @deck.check_fits(particulars.breadth)
  @logbook.check_fits(particulars.breadth)
  @hull.set_particulars(particulars)
}

pub fn Inclining.set_waterline(edit self, waterline: Waterline) -> Flotation {
  @check_unfinished()
  @check_returned()
  flotation = @hull.set_waterline(waterline)
  @has_stale_drafts = false
  flotation
}

pub fn Inclining.add_item(edit self, item: Item) {
  @check_unfinished()
  twins.check_item(item, @survey, @deck)
  @survey.add(item)
}

pub type WeightChange = add(name: Name, start: Load) | drop(name: Name)

pub fn Inclining.change_weights(edit self, change: WeightChange) {
  @check_preparing()
  @check_returned()
  match change {
    :add(name, start) => {
      breadth = @hull.breadth()
      twins.check_weight(name, start, breadth, @survey, @deck)
      @deck.add(name, start, breadth)
    }
    :drop(name) => @deck.drop(name)
  }

  outdate_drafts(edit self)
}

// She may float differently now. Only the first run's drafts may be entered before its weights.
fn outdate_drafts(edit inclining: Inclining) {
  if not inclining.is_first_run() { inclining.has_stale_drafts = true }
}

// A pendulum's length can be corrected after BEGIN too.
pub fn Inclining.hang_pendulum(edit self, pendulum: Pendulum) {
  @check_unfinished()
  if not @logbook.has_pendulum(pendulum.name) { @check_preparing() }
  @logbook.hang(pendulum)
}

pub fn Inclining.drop_pendulum(edit self, name: Name) {
  @check_preparing()
  @logbook.take_down(name)
}

pub fn Inclining.set_tolerance(edit self, tolerance: Tolerance) {
  @check_preparing()
  @logbook.set_tolerance(tolerance)
}

pub fn Inclining.begin(edit self) {
  if @stage is not :preparing { fail Refusal(:late, "the moves have already begun") }
  @check_returned()
  _ = @hull.flotation()
  if not @survey.is_complete { fail Refusal(:early, "end the survey with SURVEYED first") }
  if @deck.weights.is_empty() { fail Refusal(:early, "enter a WEIGHT first") }
  if @logbook.pendulums.is_empty() { fail Refusal(:early, "enter a PENDULUM first") }
  if @has_stale_drafts {
    fail Refusal(:early, "enter this run's drafts with AFLOAT first")
  }

  @stage = :moving
}

// ## The moves

// Moves and readings are numbered together, from 1 and on through every run.
pub fn Inclining.next_step(self) -> Int {
  @abandoned.sum(run => run.steps()) + @deck.moves.size + @logbook.readings.size + 1
}

// The quotas of moves and readings are each run's, and so a test's until it has a second run.
fn Inclining.over_quota(self, quota: Str) -> Refusal {
  holder = if @is_first_run() { "a test" } else { "a run" }
  Refusal(:full, "{holder} may have {quota}")
}

pub fn Inclining.move_weight(edit self, weight: Name, from: Position, to: Position) {
  if not @is_returning() {
    @check_moving()
    if @logbook.readings.is_empty() {
      fail Refusal(:early, "READ the pendulums before the first move")
    }
  }

  move = Move { step: @next_step(), weight, from, to }
  @deck.shift(move, @hull.breadth()) catch OutOfMoves(_) { fail @over_quota("{max_moves} moves") }
}

// The step's number keeps a reading from being entered twice, or after somebody else's move.
pub fn Inclining.read(edit self, step: Int, marks: List<Mark>) {
  claim if succeeds { @stage is :moving and marks.size == @logbook.pendulums.size }

  // A reading is put down to the places where the weights really stand.
  claim if succeeds {
    @logbook.readings.get(old @logbook.readings.size) is some(taken)
      and taken.marks == marks
      and taken.arrangement == @deck.weights.map(weight => weight.at)
      and taken.moment == @deck.weights.sum(
        weight => weight.start.mass.units * (weight.at.units - weight.start.tcg.units)
      )
  }

  @check_moving()
  if step != @next_step() { fail Refusal(:stale, "the next step is {@next_step()}") }
  reading = Reading { step, arrangement: @deck.arrangement(), moment: @deck.moment(), marks }
  @logbook.record(reading) catch OutOfReadings(_) { fail @over_quota("{max_readings} readings") }
  reject_suspects(edit @logbook)
}

pub fn Inclining.strike(edit self, step: Int, remark: Label) {
  // The architect's own words are the reason.
  claim if succeeds {
    any struck in @logbook.readings {
      struck.step == step and struck.rejection == some(Reason { cause: :struck, detail: remark })
    }
  }

  @check_moving()
  if @abandoned.any(run => run.has_reading(step)) {
    fail Refusal(:late, "reading {step} belongs to an abandoned run")
  }

  @logbook.reject(step, Reason { cause: :struck, detail: remark })
  reject_suspects(edit @logbook)
}

// Rejecting a reading moves the line, which may show up another.
fn reject_suspects(edit logbook: Logbook) {
  claim keeps_readings(old logbook.readings, logbook.readings)

  loop {
    suspects = screening.suspects(logbook)
    if suspects.is_empty() { return }
    for suspect in suspects { logbook.reject(suspect.step, suspect.reason) }
  }
}

// ## Abandoning a run

pub fn Inclining.can_abandon(self) -> Bool { @stage is :moving and @abandoned.size + 1 < max_runs }

pub fn Inclining.abandon(edit self, remark: Label) {
  claim succeeds == (old @stage is :moving and old @abandoned.size < 9)

  @check_unfinished()
  if @stage is :preparing { fail Refusal(:early, "no run is under way") }
  if not @can_abandon() { fail Refusal(:full, "a test may have {max_runs} runs") }

  waterline = @hull.waterline else panic("BEGIN needs the drafts")
  @abandoned.push(AbandonedRun { remark, waterline, deck: @deck, logbook: @logbook })
  @deck.clear_moves()
  @logbook.clear_readings()
  @survey.reopen()
  outdate_drafts(edit self)
  @stage = :preparing
}

// ## The result

// Returns what FINISH would issue. Those are a result's figures, so they have to be earned too.
pub fn Inclining.preview(self) -> Outcome {
  claim if succeeds { @stage is :moving and has_earned(self, result) }

  if @stage is :finished(_) {
    fail Refusal(:late, "the result has been issued, and the REPORT has it")
  }

  @check_moving()
  if readiness.obstacle(@deck, @logbook) is some(obstacle) { fail Refusal(:early, obstacle.text()) }
  test_weights = @deck.weights.map(weight => weight.start)
  outcome.work_out(@hull, @survey, test_weights, @logbook.pendulums, @logbook.counted())
}

// `shown` is the figures of the caller's latest PREVIEW, if there was one.
pub fn Inclining.finish(edit self, shown: Outcome?) -> Outcome {
  claim if succeeds { @stage == :finished(result) and old @stage is :moving }

  // It's accepted just when a preview would be, and wouldn't differ from any that was shown. It has
  // the same figures.
  claim match (some((old self).preview()) catch _ { none }) {
    some(figures) if shown is none or shown == figures => succeeds and result == figures
    else => fails
  }

  // The result rests only on the last run's readings, and on the drafts that stand.
  claim before outcome.work_out(hull, _, _, _, readings) {
    hull == old @hull and every reading in readings { (old @logbook.readings).has(reading) }
  }

  @check_unfinished()
  issued = @preview()
  if issued.has_changed_since(shown) {
    fail Refusal(:stale, "the figures have changed since your PREVIEW")
  }

  @stage = :finished(issued)
  issued
}
