// A suitcase is the account of twelve belongings. One that's used up or given away keeps its place.
import ./belonging { Belonging, Outing, Present }
import ./item { Item, Need, Status }
import ./occasion { Day, Occasion, Verdict }

pub const capacity = 12

pub type Slot = Int where 0 <= it < capacity

// Why the stranger turns down a suggestion.
pub type Objection = no_use | forbidden | second_best

pub type Suitcase { pub readonly things: List<Belonging> }
  claim @things.size == capacity
  claim every later in 0..capacity {
    every earlier in 0..later { @things[earlier].item != @things[later].item }
  }
  claim every method { carries_on(old self, self) }

// Every item is still in its slot, and nothing that has happened to it has been undone.
pub spec fn carries_on(before: Suitcase, after: Suitcase) -> Bool {
  every slot in 0..capacity { remembers(before.things[slot], after.things[slot]) }
}

pub spec fn remembers(before: Belonging, after: Belonging) -> Bool {
  after.item == before.item
    and after.outings.size >= before.outings.size
    and (if before.is_gone() { after.status() == before.status() })
    and (if before.given_for is not none { after.given_for == before.given_for })
    and (if before.made_up_with is not none { after.made_up_with == before.made_up_with })
    and every i in 0..before.outings.size { is_same_outing(before.outings[i], after.outings[i]) }
}

// All that can change about an outing is that its mark gets mended.
spec fn is_same_outing(before: Outing, after: Outing) -> Bool {
  after.occasion == before.occasion
    and after.verdict == before.verdict
    and after.had_a_yes == before.had_a_yes
    and after.mark?.mishap == before.mark?.mishap
    and (if before.mark is some(mark) and mark.mended_on is not none { after.mark == before.mark })
}

// The suitcase holds just these items, and nothing has been done or said about any of them.
pub spec fn is_freshly_packed(bag: Suitcase, items: [Item]) -> Bool {
  items.size == capacity and every slot, thing in bag.things {
    thing.item == items[slot]
      and thing.outings.is_empty()
      and not thing.is_forbidden
      and not thing.is_explained
      and thing.given_for is none
      and thing.made_up_with is none
  }
}

// Returns none unless there are twelve different items.
pub fn Suitcase.pack(items: [Item]) -> Suitcase? {
  claim (result is not none) == (items.size == capacity and items.all_distinct(item => item))
  claim if result is some(packed) {
    every slot in 0..capacity { packed.things[slot] == Belonging(items[slot]) }
  }

  has_twins = any later in 0..items.size {
    any earlier in 0..later { items[earlier] == items[later] }
  }

  if items.size != capacity or has_twins { return none }
  Suitcase { things: items.map(item => Belonging(item)) }
}

pub fn Suitcase.slot_of(self, item: Item) -> Slot? {
  @things.find_where(thing => thing.item == item)
}

pub fn Suitcase.count(self, status: Status) -> Size {
  @things.count(thing => thing.status() == status)
}

pub proof fn all_accounted_for(bag: Suitcase) {
  claim bag.count(:packed) + bag.count(:worn) + bag.count(:used_up) + bag.count(:given_away)
    == capacity
}

pub fn Suitcase.set_forbidden(edit self, slot: Slot, is_forbidden: Bool) {
  @things[slot].is_forbidden = is_forbidden
}

pub fn Suitcase.explain(edit self, slot: Slot) { @things[slot].is_explained = true }

pub fn Suitcase.take_to(
  edit self,
  slot: Slot,
  occasion: Occasion,
  had_a_yes: Bool = true,
) -> Verdict {
  proved require not @things[slot].is_gone()

  @things[slot].take_to(occasion, had_a_yes: had_a_yes)
}

pub fn Suitcase.mend_mark(edit self, slot: Slot, outing_index: Size, day: Day) {
  proved require @things[slot].can_mend(outing_index)

  @things[slot].mend_mark(outing_index, day)
}

pub fn Suitcase.give(edit self, slot: Slot, wronged: Item) {
  proved require not @things[slot].is_gone()

  @things[slot].given_for = wronged
}

pub fn Suitcase.accept(edit self, slot: Slot, present: Present) {
  proved require @things[slot].made_up_with is none

  @things[slot].made_up_with = present
}

// The stranger's choice: the highest rating among the things that are allowed and of any use. In a
// tie they take one that will survive, and after that the one that was packed first.
pub fn Suitcase.best_for(self, need: Need) -> Slot? {
  claim if result is some(best) {
    not @things[best].is_forbidden
      and not @things[best].is_gone()
      and @things[best].rating(need) > 0
  }

  claim every thing in @things {
    if not thing.is_forbidden and thing.rating(need) > 0 {
      result is some(best) and @things[best].rating(need) >= thing.rating(need)
    }
  }

  claim every slot, thing in @things {
    if result is some(best)
        and slot != best
        and not thing.is_forbidden
        and thing.rating(need) == @things[best].rating(need) {
      if survives(thing, need) == survives(@things[best], need) {
        best < slot
      } else {
        survives(@things[best], need)
      }
    }
  }

  var best: Slot? = none
  var best_appeal = 0
  for slot in 0..capacity {
    invariant best_appeal == (if best is some(at) { appeal(@things[at], need) } else { 0 })

    if appeal(@things[slot], need) > best_appeal {
      best = slot
      best_appeal = appeal(@things[slot], need)
    }
  }

  best
}

// The stranger would take any of the best things that are allowed, and objects to the rest. Being
// no use comes first, since lifting a ban wouldn't help with that.
pub fn Suitcase.objection_to(self, slot: Slot, need: Need) -> Objection? {
  spec thing = @things[slot]
  claim (result == some(:no_use)) == (thing.rating(need) == 0)
  claim (result == some(:forbidden)) == (thing.rating(need) > 0 and thing.is_forbidden)
  claim (result is none)
    == (not thing.is_forbidden
      and @best_for(need) is some(best)
      and thing.rating(need) == @things[best].rating(need))

  rating = @things[slot].rating(need)
  if rating == 0 { return :no_use }
  if @things[slot].is_forbidden { return :forbidden }
  if @things.any(it => not it.is_forbidden and it.rating(need) > rating) { return :second_best }
  none
}

spec fn survives(thing: Belonging, need: Need) -> Bool { thing.item.fate(need) == :worn }

// The rating is doubled, so that the point for surviving can only ever break a tie.
fn appeal(thing: Belonging, need: Need) -> Int {
  rating = thing.rating(need)
  if thing.is_forbidden or rating == 0 { return 0 }
  2 * rating + (if thing.item.fate(need) == :worn { 1 } else { 0 })
}
