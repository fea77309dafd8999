// The pendulums and one run's readings. A reading may be rejected, but it stays with its run.
import server/store
import ./deck { Arrangement, check_on_deck, Deck }
import ./refusal { Refusal }
import ./units { Length, Mark, Name, Tolerance }

const max_pendulums = 8
pub const max_readings = 200

pub data Pendulum { name: Name, length: Length }

pub fn Pendulum.millimetres(self) -> F64 { F64(@length.units) }

pub table Cause | words: Str {
  wind          | "wind suspected"
  mooring       | "taut mooring suspected"
  pendulum      | "the pendulums disagree"
  struck        | "struck by the architect"
}

pub data Reason { cause: Cause, detail: Text }

pub fn Reason.text(self) -> Text { "{@cause.words}: {@detail}" }

pub data Reading {
  step: Int,
  arrangement: Arrangement,
  moment: Int,        // shifted to starboard, in kilogram-millimetres
  marks: List<Mark>,  // one for each pendulum
  rejection: Reason? = none,
}

pub fn Reading.counts(self) -> Bool { @rejection is none }

pub type Logbook {
  pub readonly pendulums: List<Pendulum> = [],
  pub readonly tolerance: Tolerance = 2,
  pub readonly readings: List<Reading> = [],
}

pub Logbook is store.Row

// Every reading is still there as it was taken, and a rejected one still has its reason.
pub spec fn keeps_readings(before: [Reading], after: [Reading]) -> Bool {
  after.size >= before.size and every i in 0..before.size {
    after[i] == Reading { ..before[i], rejection: after[i].rejection }
      and (before[i].rejection is none or after[i].rejection == before[i].rejection)
  }
}

pub fn Logbook.new() -> Logbook { Logbook {} }

// ## Pendulums

pub fn Logbook.has_pendulum(self, name: Name) -> Bool {
  @pendulums.any(pendulum => pendulum.name == name)
}

// Adds a pendulum, or corrects the length of the one that has this name.
pub fn Logbook.hang(edit self, pendulum: Pendulum) {
  if @pendulums.find_where(other => other.name == pendulum.name) is some(index) {
    @pendulums[index] = pendulum
    return
  }

  if @pendulums.size >= max_pendulums {
    fail Refusal(:full, "a test may have {max_pendulums} pendulums")
  }

  @pendulums.push(pendulum)
}

pub fn Logbook.take_down(edit self, name: Name) {
  index = @pendulums.find_where(pendulum => pendulum.name == name)
    else fail Refusal(:missing, "there's no pendulum called {name}")
  _ = @pendulums.remove(index)
}

pub fn Logbook.set_tolerance(edit self, tolerance: Tolerance) { @tolerance = tolerance }

// ## Readings

// A reading fails with this only if there's nothing else wrong with it.
pub data OutOfReadings {}

pub fn Logbook.record(edit self, reading: Reading) {
  if reading.marks.size != @pendulums.size {
    fail Refusal(:usage, "write {@read_usage(reading.step)}")
  }

  if @readings.size >= max_readings { fail OutOfReadings {} }
  @readings.push(reading)
}

pub fn Logbook.clear_readings(edit self) { @readings = [] }

pub fn Logbook.read_usage(self, step: Int) -> Text {
  "READ {step} " + @pendulums.map(pendulum => "<{pendulum.name}>").join(" ")
}

pub fn Logbook.reject(edit self, step: Int, reason: Reason) {
  index = @readings.find_where(reading => reading.step == step)
    else fail Refusal(:missing, "step {step} isn't a reading")
  if not @readings[index].counts() {
    fail Refusal(:late, "reading {step} has already been rejected")
  }

  @readings[index].rejection = reason
}

// Any reading may yet be rejected, and its repeat needs the weights where they stood.
pub fn Logbook.check_fits(self, breadth: Length) {
  for reading in @readings {
    for place in reading.arrangement { check_on_deck(place, breadth) }
  }
}

pub fn Logbook.is_read_since_last_move(self, deck: Deck) -> Bool {
  latest = @readings.last() else return false
  latest.step > (deck.moves.last()?.step else 0)
}

pub fn Logbook.counted(self) -> List<Reading> { @readings.filter(reading => reading.counts()) }

// Returns the rejected readings that no later one, with the weights in the same places, makes good.
pub fn Logbook.awaiting_repeat(self) -> List<Reading> {
  @readings.filter(reading => not reading.counts() and not @is_repeated(reading))
}

fn Logbook.is_repeated(self, rejected: Reading) -> Bool {
  @readings.any(
    other => other.counts()
      and other.step > rejected.step
      and other.arrangement == rejected.arrangement
  )
}
