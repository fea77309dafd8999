// Decides what the architect should do next. It's advice: any command that's allowed is accepted.
import ./inclining { Inclining }
import ./protocol { Verb }

pub const no_test_open = "NEW <ship> to start a test, or OPEN <key> to return to one"

pub fn next_step(inclining: Inclining) -> Text {
  hull = inclining.hull
  if hull.particulars is none { return Verb.hull.usage() }
  if hull.rows.size < 2 {
    return "{Verb.row.usage()} for each line of the flotation table"
  }

  if hull.waterline is none { return "{Verb.afloat.usage()} once every ROW is in" }
  _ = hull.flotation() catch refusal { return "ROW or AFLOAT, since {refusal.message}" }
  if not inclining.survey.is_complete {
    return "{Verb.remove.usage()}, ADD or TANK for each item, and then SURVEYED"
  }

  if inclining.deck.weights.is_empty() {
    return "{Verb.weight.usage()} for each test weight, with some on each side"
  }

  if inclining.logbook.pendulums.is_empty() {
    return "{Verb.pendulum.usage()} once every WEIGHT is in"
  }

  if inclining.stage is :preparing { return "BEGIN once every WEIGHT and PENDULUM is in" }
  "{inclining.logbook.read_usage(inclining.next_step())}, or {Verb.move.usage()}"
}
