// What the page tells you before you commit an item to an occasion, or give it as a present.
import ../rules/amends
import ../rules/belonging { Belonging }
import ../rules/game { Game }
import ../rules/item { Need }
import ../rules/occasion { Occasion, Verdict }
import ../rules/suitcase { Slot, Suitcase, capacity }
import ./tags

pub fn forecast(thing: Belonging, occasion: Occasion) -> Text {
  rating = thing.rating(occasion.need)
  if rating == 0 { return "No use for {occasion.need.phrase}." }
  "{rating} against {occasion.bar}: {prospect(occasion.verdict(rating))}. {cost(thing, occasion)}"
}

table prospect(verdict: Verdict) -> Str {
  :triumph  => "a triumph"
  :scrape   => "enough to scrape by"
  :disaster => "a disaster"
}

fn cost(thing: Belonging, occasion: Occasion) -> Text {
  match (thing.item.fate(occasion.need), occasion.mishap) {
    (:given_away, _) => "It would be gone for good."
    (:used_up, _) => "It would be used up."
    (_, some(mishap)) => "It would come back with {tags.a_harm(mishap.harm, thing.item)}."
    (_, none) if thing.status() == :packed =>
      "It would come back worn, which takes one off dignity and gifts."
    (_, none) => "It would come back unharmed."
  }
}

// Holds a forecast to account, by really taking the item out and comparing its ratings before and
// after. It's here for its claims.
pub fn as_it_would_return(thing: Belonging, occasion: Occasion) -> Belonging {
  proved require thing.rating(occasion.need) > 0
  spec told = forecast(thing, occasion)
  spec is_unmarked = not result.is_gone() and occasion.mishap is none

  claim if told.ends_with("unharmed.") {
    every need: Need { result.rating(need) == thing.rating(need) }
  }

  claim if is_unmarked and thing.status() == :worn {
    told.ends_with("It would come back unharmed.")
  }

  claim if is_unmarked and thing.status() == :packed {
    told.ends_with("It would come back worn, which takes one off dignity and gifts.")
      and every need: Need {
        result.rating(need)
          == max(0, thing.rating(need) - (if need is :dignity | :gift { 1 } else { 0 }))
      }
  }

  claim if result.status() == :given_away { told.ends_with("It would be gone for good.") }
  claim if result.status() == :used_up { told.ends_with("It would be used up.") }

  // The verdict that's foretold is the one that goes on the tag.
  spec odds = "{thing.rating(occasion.need)} against {occasion.bar}"
  claim result.outings.last() is some(outing) and match outing.verdict {
    :triumph => told.starts_with("{odds}: a triumph.")
    :scrape => told.starts_with("{odds}: enough to scrape by.")
    :disaster => told.starts_with("{odds}: a disaster.")
  }

  var used = thing
  _ = used.take_to(occasion)
  used
}

// The forecast for a thing of yours that the stranger is asking for.
pub fn request(thing: Belonging, occasion: Occasion) -> Text {
  tags.led_by(occasion.other_recipient_of(thing.item)?.note, forecast(thing, occasion))
}

// What a yes to that request would hand over.
pub fn offer(game: Game, slot: Slot) -> Text {
  claim result.ends_with(what_a_yes_does(game, slot))

  recipient = game.their_occasion().other_recipient_of(game.yours.things[slot].item)
  tags.led_by(recipient?.note, what_a_yes_does(game, slot))
}

fn what_a_yes_does(game: Game, slot: Slot) -> Text {
  thing = game.yours.things[slot].item
  match thing.fate(game.their_occasion().need) {
    :given_away => "A yes gives away your {thing.noun}, which won’t come back."
    :used_up => "A yes uses up your {thing.noun}, which won’t come back."
    else => "A yes lends your {thing.noun}."
  }
}

// Holds an offer to account, by really saying yes. It's here for its claims.
pub fn after_a_yes(game: Game, slot: Slot) -> Game {
  proved require game.allows(:lend(slot))
  spec told = what_a_yes_does(game, slot)

  claim result.their_scenes.last()?.thing is some(taken) and match taken.status() {
    :given_away => told == "A yes gives away your {taken.item.noun}, which won’t come back."
    :used_up => told == "A yes uses up your {taken.item.noun}, which won’t come back."
    :worn => told == "A yes lends your {taken.item.noun}."
    :packed => false
  }

  // Nothing of yours is lost to a yes unless it's the thing that was named, with a warning.
  claim every i in 0..capacity {
    if result.yours.things[i].is_gone() and not game.yours.things[i].is_gone() {
      told.ends_with("your {game.yours.things[i].item.noun}, which won’t come back.")
    }
  }

  var after = copy game
  _ = after.play(:lend(slot))
  after
}

// How the item would rate for this occasion, if the mark of one outing were mended first.
pub fn rating_if_mended(thing: Belonging, outing_index: Size, occasion: Occasion) -> Int {
  require thing.can_mend(outing_index)

  var mended = copy thing
  mended.mend_mark(outing_index, occasion.day)
  mended.rating(occasion.need)
}

// The grievance that a thing would carry after going to this occasion without a yes. It's 0 if that
// use would be no cause of one, whatever the thing already carries.
pub fn grievance_if_taken(thing: Belonging, occasion: Occasion) -> Int {
  if thing.rating(occasion.need) == 0 { return 0 }
  var used = copy thing
  _ = used.take_to(occasion, had_a_yes: false)
  if used.is_gone() or occasion.mishap is not none { amends.grievance(used) } else { 0 }
}

// The game as it would be after a present, found by really giving it.
pub fn if_given(game: Game, present: Slot, wronged: Slot) -> Game {
  var after = copy game
  _ = after.play(:make_amends(present, wronged))
  after
}

// This counts what's forbidden too, since a ban doesn't bind you.
pub fn best_rating(bag: Suitcase, need: Need) -> Int {
  bag.things.map(thing => thing.rating(need)).max() else panic("a suitcase lists twelve things")
}

// The sum behind a rating, or none if the item rates just as it did when it was packed.
pub fn reckoning(thing: Belonging, need: Need) -> Text? {
  if thing.is_gone() or thing.item.merit(need) == 0 { return none }
  var changes = ""
  if thing.story_bonus() > 0 { changes.add(", +{thing.story_bonus()} story") }
  if thing.wear(need) > 0 { changes.add(", −{thing.wear(need)} worn") }
  if thing.damage(need) > 0 { changes.add(", −{thing.damage(need)} damage") }
  if changes.is_empty() {
    none
  } else {
    "{need.label} {thing.item.merit(need)} when packed{changes}"
  }
}
