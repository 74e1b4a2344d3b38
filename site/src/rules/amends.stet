// What the stranger holds against you at the exchange, and what a present can do about it.
import ./belonging { Belonging, Outing }
import ./item { Attachment }
import ./manners { Goodwill, max_goodwill }
import ./suitcase { Suitcase }

// The grievance that a thing carries, which is 0 if it has none.
pub fn grievance(thing: Belonging) -> Int {
  spec is_lost = thing.is_gone() and thing.outings.last()?.had_a_yes == false
  spec is_marked = not thing.is_gone() and any outing in thing.outings {
    not outing.had_a_yes and outing.mark is some(mark) and mark.mended_on is none
  }

  claim result == match thing.item.attachment {
    :ordinary => 0
    :dear => if is_lost { 3 } else if is_marked { 1 } else { 0 }
    :priceless => if is_lost { 6 } else if is_marked { 2 } else { 0 }
  }

  // Whoever always had a yes has nothing to answer for.
  claim if thing.outings.all(outing => outing.had_a_yes) { result == 0 }

  if causes(thing).is_empty() { 0 } else { weight(thing.item.attachment, thing.is_gone()) }
}

table weight(attachment: Attachment, is_gone: Bool) -> Int {
  :ordinary  | _     => 0
  :dear      | false => 1
  :priceless | false => 2
  :dear      | true  => 3
  :priceless | true  => 6
}

// The things that carry one, in the suitcase's order.
pub fn wronged(bag: Suitcase) -> List<Belonging> {
  bag.things.filter(thing => grievance(thing) > 0)
}

// The uses without a yes that still show. Of a thing that's gone, only the last use counts.
pub fn causes(thing: Belonging) -> List<Outing> {
  if thing.is_gone() {
    if thing.outings.last() is some(last) and not last.had_a_yes { [last] } else { [] }
  } else {
    thing.outings.filter(outing => outing.needs_mending() and not outing.had_a_yes)
  }
}

// What one of your things is worth as a present, which is 0 if it can't be one.
pub fn worth(thing: Belonging) -> Size {
  claim (result == 0) == (thing.rating(:gift) == 0)
  claim if result > 0 and thing.item.owner == :you {
    result == thing.rating(:gift) + (if thing.item.attachment == :dear { 1 } else { 0 })
  }

  rating = thing.rating(:gift)
  if rating > 0 and thing.item.is_precious() { rating + 1 } else { rating }
}

// What's left of a thing's grievance, after any present.
pub fn left(thing: Belonging) -> Int {
  claim result == match thing.made_up_with {
    none => grievance(thing)
    some(present) => if present.worth >= grievance(thing) {
      0
    } else {
      grievance(thing) - present.worth
    }
  }

  max(0, grievance(thing) - (thing.made_up_with?.worth else 0))
}

// Only the total is kept within bounds, so `before_grievances` may be outside them.
pub fn parting_goodwill(before_grievances: Int, bag: Suitcase) -> Goodwill {
  (before_grievances - bag.things.sum(left)).clamp(0, max_goodwill)
}

// The thing with the largest grievance that's left. In a tie, it's the first in the suitcase.
pub fn sorest(bag: Suitcase) -> Belonging? {
  claim (result is none) == bag.things.all(thing => left(thing) == 0)
  claim if result is some(named) {
    any slot, thing in bag.things {
      thing == named
        and bag.things.all(other => left(other) <= left(thing))
        and bag.things[..slot].all(earlier => left(earlier) < left(thing))
    }
  }

  thing = try bag.things.max_by(left)
  if left(thing) > 0 { thing } else { none }
}
