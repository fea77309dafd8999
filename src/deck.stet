// The test weights: where each one started, where it stands, and how it got there.
import server/store
import ./refusal { Refusal }
import ./units { Length, Load, Name, Position }

pub const max_weights = 32
pub const max_moves = 2_000

// A weight moves only across the deck, so of its starting place just the TCG ever differs.
pub data Weight { name: Name, start: Load, at: Position }

pub data Move { step: Int, weight: Name, from: Position, to: Position }

// Where each weight stands, in the order that they were entered.
pub type Arrangement = List<Position>

pub type Deck { pub readonly weights: List<Weight> = [], pub readonly moves: List<Move> = [] }

pub Deck is store.Row

pub fn Deck.new() -> Deck { Deck {} }

pub fn Deck.add(edit self, name: Name, start: Load, breadth: Length) {
  if @weights.any(weight => weight.name == name) {
    fail Refusal(
      :exists,
      "there's a weight called {name}; use another name, or DROP WEIGHT it first",
    )
  }

  if @weights.size >= max_weights { fail Refusal(:full, "a test may have {max_weights} weights") }
  check_on_deck(start.tcg, breadth)
  @weights.push(Weight { name, start, at: start.tcg })
}

pub fn Deck.drop(edit self, name: Name) { _ = @weights.remove(@index_of(name)) }

pub fn Deck.shift(edit self, move: Move, breadth: Length) {
  index = @index_of(move.weight)
  at = @weights[index].at
  if move.from != at {
    fail Refusal(:elsewhere, "{move.weight} stands at {at} m, not at {move.from} m")
  }

  if move.to == at { fail Refusal(:usage, "{move.weight} is at {at} m already") }
  check_on_deck(move.to, breadth)
  if @moves.size >= max_moves { fail Refusal(:full, "a test may have {max_moves} moves") }

  @weights[index].at = move.to
  @moves.push(move)
}

fn Deck.index_of(self, name: Name) -> Size {
  @weights.find_where(weight => weight.name == name)
    else fail Refusal(:missing, "there's no weight called {name}")
}

fn check_on_deck(position: Position, breadth: Length) {
  if 2 * position.units.abs() > breadth.units {
    fail Refusal(:implausible, "{position} m is over the side of a hull that's {breadth} m wide")
  }
}

pub fn Deck.arrangement(self) -> Arrangement { @weights.map(weight => weight.at) }

pub fn Weight.is_home(self) -> Bool { @at == @start.tcg }

pub fn Deck.is_as_started(self) -> Bool { @weights.all(weight => weight.is_home()) }

// Returns the moment that has been shifted to starboard since the start, in kilogram-millimetres.
pub fn Deck.moment(self) -> Int {
  @weights.sum(weight => weight.start.mass.units * (weight.at.units - weight.start.tcg.units))
}
