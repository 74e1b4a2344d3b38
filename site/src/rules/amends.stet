// What the stranger holds against you at the exchange, and what a present can do about it.
import ./belonging { Belonging, Outing }
import ./item { Attachment }
import ./suitcase { Suitcase }

// The grievance that a thing carries, which is 0 if it has none.
pub fn grievance(thing: Belonging) -> Int {
  if causes(thing).is_empty() { 0 } else { weight(thing.item.attachment, thing.is_gone()) }
}

table weight(attachment: Attachment, is_gone: Bool) -> Int {
  :ordinary  | _     => 0
  :dear      | false => 1
  :priceless | false => 2
  :dear      | true  => 3
  :priceless | true  => 6
}

// The things that carry one, in the suitcase's order.
pub fn wronged(bag: Suitcase) -> List<Belonging> {
  bag.things.filter(thing => grievance(thing) > 0)
}

// The uses without a yes that still show. Of a thing that's gone, only the last use counts.
pub fn causes(thing: Belonging) -> List<Outing> {
  if thing.is_gone() {
    if thing.outings.last() is some(last) and not last.had_a_yes { [last] } else { [] }
  } else {
    thing.outings.filter(outing => outing.needs_mending() and not outing.had_a_yes)
  }
}

// What one of your things is worth as a present, which is 0 if it can't be one.
pub fn worth(thing: Belonging) -> Size {
  rating = thing.rating(:gift)
  if rating > 0 and thing.item.attachment != :ordinary { rating + 1 } else { rating }
}

// What's left of a thing's grievance, after any present.
pub fn left(thing: Belonging) -> Int {
  max(0, grievance(thing) - (thing.made_up_with?.worth else 0))
}

// The thing with the largest grievance that's left. In a tie, it's the first in the suitcase.
pub fn sorest(bag: Suitcase) -> Belonging? {
  thing = try bag.things.max_by(left)
  if left(thing) > 0 { thing } else { none }
}
