// A test weight is taken off without being surveyed. So a REMOVE with the same four figures, its
// twin, would take it off twice. Whichever of the two is entered second is refused.
//
// The order of the refusals matters. An entry is refused as a twin only if nothing else is wrong
// with it, so each check here comes last in its caller, and lets the survey or the deck object
// first.
import ./deck { Deck }
import ./refusal { Refusal }
import ./survey { Item, Survey }
import ./units { Length, Load, Name }

fn are_twins(item: Item, weight: Load) -> Bool { item.kind is :remove and item.load == weight }

pub fn check_item(item: Item, survey: Survey, deck: Deck) {
  twin = deck.weights.first_where(weight => are_twins(item, weight.start)) else return
  survey.check_can_add(item)
  fail Refusal(
    :exists,
    "those are the figures of the test weight {twin.name}, which is taken off already",
  )
}

pub fn check_weight(name: Name, start: Load, breadth: Length, survey: Survey, deck: Deck) {
  twin = survey.items.first_where(item => are_twins(item, start)) else return
  deck.check_can_add(name, start, breadth)
  fail Refusal(
    :exists,
    "those are the figures of {twin.name} in the survey; DROP ITEM it first, or it's taken off twice",
  )
}
