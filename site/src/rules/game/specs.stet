// What the claims mean by their terms. These are written apart from the code that they check, and
// mustn't be merged with it, or one slip would be in both.
part of game

spec fn within_bounds(total: Int) -> Int { min(10, max(0, total)) }

spec fn one_if(condition: Bool) -> Int {
  if condition { 1 } else { 0 }
}

// For the order of the turns.

// How many turns have gone by. There are two before the week, four in each day and two after.
spec fn turn(game: Game) -> Int {
  morning = 2 + 4 * game.weekday
  match game.phase {
    :carousel => 0
    :ground_rules => 1
    :your_turn => morning
    :your_outcome => morning + 1
    :their_turn => morning + 2
    :their_outcome => morning + 3
    :exchange => 30
    :big_day => 31
    :ending => 32
  }
}

spec fn ends_turn(move: Move) -> Bool {
  move is not :ask_about(_)
    | :ask_permission(_)
    | :mend_oldest(_)
    | :mend_mark(_, _)
    | :forbid(_)
    | :allow(_)
    | :suggest(_)
    | :explain(_, _)
    | :make_amends(_, _)
}

spec fn way_on(game: Game) -> Move {
  match game.phase {
    :carousel => :take_last_bag
    :ground_rules => :begin_week
    :your_turn | :big_day => :go_without
    :your_outcome => :tell_all
    :their_turn => if game.wanted() is some(slot) { :lend(slot) } else { :wish_luck }
    :their_outcome => :say_goodnight
    :exchange | :ending => :part_ways
  }
}

// For the stranger's choice, and suggestions.

spec fn is_best(bag: Suitcase, slot: Int, need: Need) -> Bool {
  bag.things[slot].rating(need) > 0 and every other in bag.things {
    other.is_forbidden or other.rating(need) <= bag.things[slot].rating(need)
  }
}

spec fn is_as_good(game: Game, slot: Slot) -> Bool {
  need = game.their_occasion().need
  game.wanted() is some(asked)
    and not game.yours.things[slot].is_forbidden
    and game.yours.things[slot].rating(need) == game.yours.things[asked].rating(need)
}

spec fn ends_suggestion(game: Game, move: Move) -> Bool {
  suggested = game.suggestion else return false
  need = game.their_occasion().need
  match move {
    :lend(_) => true
    :forbid(slot) => slot == suggested
    :allow(slot) => game.yours.things[slot].rating(need) > game.yours.things[suggested].rating(need)
    else => false
  }
}

// For scenes.

spec fn was_taken(before: Belonging, after: Belonging, occasion: Occasion, shown: Scene?) -> Bool {
  shown is some(scene)
    and before.rating(occasion.need) > 0
    and scene.occasion == occasion
    and scene.verdict == occasion.verdict(before.rating(occasion.need))
    and scene.thing == after
    and after.outings.size == before.outings.size + 1
    and after.outings.last() is some(outing)
    and outing.occasion == occasion
    and outing.verdict == scene.verdict
    and outing.mark?.mishap == (if after.is_gone() { none } else { occasion.mishap })
    and outing.mark?.mended_on is none
}

spec fn is_empty_handed(shown: Scene?, occasion: Occasion) -> Bool {
  shown is some(scene)
    and scene.occasion == occasion
    and scene.thing is none
    and scene.verdict == :disaster
}

spec fn grows(before: [Scene], after: [Scene], has_new_scene: Bool) -> Bool {
  after.size == before.size + one_if(has_new_scene)
    and every i in 0..before.size { after[i] == before[i] }
}

// For repairs.

spec fn mends(move: Move, slot: Int) -> Bool {
  move is :mend_oldest(mended) | :mend_mark(mended, _) and mended == slot
}

spec fn repairs(thing: Belonging) -> Int {
  thing.outings.count(outing => outing.mark is some(mark) and mark.mended_on is not none)
}

spec fn is_dated(before: Belonging, after: Belonging, today: Day) -> Bool {
  every i, outing in before.outings {
    after.outings[i].mark?.mended_on == outing.mark?.mended_on
      or after.outings[i].mark?.mended_on == today
  }
}

spec fn could_be_mended(thing: Belonging) -> Bool {
  not thing.is_gone()
    and any outing in thing.outings { outing.mark is some(mark) and mark.mended_on is none }
}
