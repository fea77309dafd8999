// The test weights: where each one started, where it stands, and how it got there.
import server/store
import ./refusal { Refusal }
import ./units { Length, Load, Name, Position }

pub const max_weights = 32
pub const max_moves = 2_000

// A weight moves only across the deck, so of its starting place just the TCG ever differs.
pub data Weight { name: Name, start: Load, at: Position }

pub data Move { step: Int, weight: Name, from: Position, to: Position }

// Where each weight stands, in the order that they were entered.
pub type Arrangement = List<Position>

pub type Deck { pub readonly weights: List<Weight> = [], pub readonly moves: List<Move> = [] }

pub Deck is store.Row

pub fn Deck.new() -> Deck { Deck {} }

pub fn Deck.check_can_add(self, name: Name, start: Load, breadth: Length) {
  if @weights.any(weight => weight.name == name) {
    fail Refusal(
      :exists,
      "there's a weight called {name}; use another name, or DROP WEIGHT it first",
    )
  }

  if @weights.size >= max_weights { fail Refusal(:full, "a test may have {max_weights} weights") }
  check_on_deck(start.tcg, breadth)
}

pub fn Deck.add(edit self, name: Name, start: Load, breadth: Length) {
  @check_can_add(name, start, breadth)
  @weights.push(Weight { name, start, at: start.tcg })
}

pub fn Deck.drop(edit self, name: Name) { _ = @weights.remove(@index_of(name)) }

// One more move is on record. It took its weight from where that stood, and nothing else changed.
pub spec fn is_one_move(before: Deck, after: Deck, move: Move) -> Bool {
  after.moves == before.moves + [move]
    and after.weights.size == before.weights.size
    and any moved in 0..before.weights.size {
      before.weights[moved].name == move.weight
        and before.weights[moved].at == move.from
        and after.weights[moved] == Weight { ..before.weights[moved], at: move.to }
        and every other in 0..before.weights.size {
          other == moved or after.weights[other] == before.weights[other]
        }
    }
}

// A move fails with this only if there's nothing else wrong with it.
pub data OutOfMoves {}

pub fn Deck.shift(edit self, move: Move, breadth: Length) {
  claim if succeeds { is_one_move(old self, self, move) } else { identical(self, old self) }

  // A weight can always go from where it stands to another place on the deck, within the quota.
  spec stands_there =
    (old @weights).first_where(weight => weight.name == move.weight)?.at == move.from
  spec is_on_deck = -breadth.units <= 2 * move.to.units <= breadth.units
  claim succeeds
    == (stands_there and move.to != move.from and is_on_deck and old @moves.size < max_moves)

  index = @index_of(move.weight)
  at = @weights[index].at
  if move.from != at {
    fail Refusal(:elsewhere, "{move.weight} stands at {at} m, not at {move.from} m")
  }

  if move.to == at { fail Refusal(:usage, "{move.weight} is at {at} m already") }
  check_on_deck(move.to, breadth)
  if @moves.size >= max_moves { fail OutOfMoves {} }

  @weights[index].at = move.to
  @moves.push(move)
}

pub fn Deck.clear_moves(edit self) { @moves = [] }

fn Deck.index_of(self, name: Name) -> Size {
  @weights.find_where(weight => weight.name == name)
    else fail Refusal(:missing, "there's no weight called {name}")
}

// A weight has to be able to go home, so its starting place counts too.
pub fn Deck.check_fits(self, breadth: Length) {
  for weight in @weights {
    check_on_deck(weight.at, breadth)
    check_on_deck(weight.start.tcg, breadth)
  }
}

pub fn check_on_deck(position: Position, breadth: Length) {
  if 2 * position.units.abs() > breadth.units {
    fail Refusal(:implausible, "{position} m is over the side of a hull that's {breadth} m wide")
  }
}

pub fn Deck.arrangement(self) -> Arrangement { @weights.map(weight => weight.at) }

pub fn Weight.is_home(self) -> Bool { @at == @start.tcg }

pub fn Deck.is_as_started(self) -> Bool { @weights.all(weight => weight.is_home()) }

// Returns the moment that has been shifted to starboard since the start, in kilogram-millimetres.
pub fn Deck.moment(self) -> Int {
  @weights.sum(weight => weight.start.mass.units * (weight.at.units - weight.start.tcg.units))
}
