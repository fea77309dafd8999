// The survey of what's aboard, and the sum that takes the ship as tested to the empty ship.
import server/store
import ./refusal { Refusal }
import ./units { Load, Mass, Metres, Name, Position, TonneMetres, Tonnes, Torque }

const max_items = 2_000

pub type Kind =
  | remove                      // It's aboard, and isn't part of the empty ship.
  | add                         // It's part of the empty ship, and isn't aboard yet.
  | tank(free_surface: Torque)  // A liquid, which also runs to the low side as she tilts.

pub data Item { name: Name, kind: Kind, load: Load }

pub type Survey { pub readonly items: List<Item> = [], pub readonly is_complete: Bool = false }

pub Survey is store.Row

pub fn Survey.new() -> Survey { Survey {} }

pub fn Survey.check_can_add(self, item: Item) {
  if @items.any(other => other.name == item.name) {
    fail Refusal(:exists, "{item.name} is in the survey; use another name, or DROP ITEM it first")
  }

  if @items.size >= max_items { fail Refusal(:full, "a survey may have {max_items} items") }
}

pub fn Survey.add(edit self, item: Item) {
  @check_can_add(item)
  @items.push(item)
}

pub fn Survey.drop(edit self, name: Name) {
  at = @items.find_where(item => item.name == name)
    else fail Refusal(:missing, "{name} isn't in the survey")
  _ = @items.remove(at)
}

pub fn Survey.complete(edit self) { @is_complete = true }

pub fn Survey.reopen(edit self) { @is_complete = false }

pub fn Survey.free_surface(self) -> TonneMetres {
  @items.sum(item => match item.kind {
    :tank(free_surface) => TonneMetres(free_surface)
    :remove | :add => TonneMetres(0)
  })
}

// The empty ship has what was tested and what's missing, without the test weights and all else
// that was surveyed. Her weight is exact, and her center is right to the nearest millimetre.
pub spec fn Survey.is_empty_ship(self, empty: Load, tested: Load, test_weights: [Load]) -> Bool {
  empty.mass.units == @left_over(:mass, tested, test_weights)
    and balances(empty, empty.lcg, @left_over(:lengthwise, tested, test_weights))
    and balances(empty, empty.tcg, @left_over(:crosswise, tested, test_weights))
    and balances(empty, empty.vcg, @left_over(:upward, tested, test_weights))
}

type Measure = mass | lengthwise | crosswise | upward

spec fn measured(measure: Measure, load: Load) -> Int {
  match measure {
    :mass => load.mass.units
    :lengthwise => load.mass.units * load.lcg.units
    :crosswise => load.mass.units * load.tcg.units
    :upward => load.mass.units * load.vcg.units
  }
}

spec fn Survey.left_over(self, measure: Measure, tested: Load, test_weights: [Load]) -> Int {
  missing = @items.sum(item => if item.kind is :add { measured(measure, item.load) } else { 0 })
  foreign = @items.sum(item => if item.kind is :remove | :tank(_) {
    measured(measure, item.load)
  } else {
    0
  })

  measured(measure, tested)
    + missing
    - foreign
    - test_weights.sum(weight => measured(measure, weight))
}

spec fn balances(empty: Load, at: Position, moment: Int) -> Bool {
  -empty.mass.units <= 2 * (at.units * empty.mass.units - moment) <= empty.mass.units
}

pub fn Survey.empty_ship(self, tested: Load, test_weights: [Load]) -> Load {
  claim if succeeds { @is_empty_ship(result, tested, test_weights) }

  kilograms = @net(tested, test_weights, load => load.mass.units)
  mass = Mass.of(Tonnes.units(kilograms)) else fail Refusal(
    :implausible,
    "the survey leaves an empty ship of {Tonnes.units(kilograms)} t",
  )
  Load {
    mass,
    lcg: center("LCG", @net(tested, test_weights, load => load.mass.units * load.lcg.units), mass),
    tcg: center("TCG", @net(tested, test_weights, load => load.mass.units * load.tcg.units), mass),
    vcg: center("VCG", @net(tested, test_weights, load => load.mass.units * load.vcg.units), mass),
  }
}

// Returns the empty ship's share of an amount that adds up, such as a mass or a moment.
fn Survey.net(self, tested: Load, test_weights: [Load], amount: fn(Load) -> Int) -> Int {
  surveyed =
    @items.sum(item => if item.kind is :add { amount(item.load) } else { -amount(item.load) })
  amount(tested) - test_weights.sum(weight => amount(weight)) + surveyed
}

// The moment is in kilogram-millimetres.
fn center(figure: Str, moment: Int, mass: Mass) -> Position {
  millimetres = moment.mul_div(1, mass.units, :half_even) else panic("a mass is at least 1 kg")
  Position.of(Metres.units(millimetres)) else fail Refusal(
    :implausible,
    "the survey puts her center of gravity far outside the hull: the empty ship's {figure} is "
      + "{Metres.units(millimetres)} m",
  )
}
