// The player's moves, which are all that a saved game keeps, and the events that they lead to.
import json { Json }
import ./belonging { Belonging }
import ./item { Item, Need }
import ./manners { Offense }
import ./occasion { Day, Occasion, Verdict }
import ./suitcase { Objection, Slot }

pub type Move =
  | take_last_bag
  | begin_week
  // These are about the stranger's things, or on the big day about your own.
  | ask_about(Slot)
  | ask_permission(Slot)
  | mend_oldest(Slot)  // The page never makes this. Saves from before there was a choice have it.
  | mend_mark(Slot, outing_index: Size)
  | improvise(Slot)
  | go_without
  | tell_all
  | keep_quiet
  // These are about your things, while the stranger has them.
  | forbid(Slot)
  | allow(Slot)
  | suggest(Slot)
  | explain(Slot, Text)
  | lend(Slot)
  | wish_luck
  | say_goodnight
  // These are at the exchange. A present is one of your things, for one of theirs.
  | make_amends(present: Slot, wronged: Slot)
  | part_ways

pub Move is Json { mend_oldest as "mend" }

// An occasion that has been lived through. `thing` is the item as it was just afterward.
pub data Scene { occasion: Occasion, verdict: Verdict, thing: Belonging? }

// A scene that you told the stranger nothing about.
pub data Secret { day: Day, item: Item, offense: Offense }

pub type Event =
  | introduced
  | day_began(Day)
  | asked_about(Item)
  | asked_permission(Item, Need, is_granted: Bool)
  | you_mended(Item)
  | told(Scene, Offense?)
  | kept_quiet
  | forbade(Item)
  | allowed(Item)
  | they_face(Occasion)
  | they_propose(Belonging?, Occasion)
  | suggested(Item, Need, Objection?)
  | explained(Item, Text)
  | lent(Item)
  | wished_luck
  | they_report(Scene)
  | they_mended(Item)
