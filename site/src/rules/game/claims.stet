// The rules that the game keeps, as claims about any move in any game. Each rule's claims are under
// its name, and their spec functions are in specs.stet, in the same order. What holds of a game
// between moves is below its type in game.stet, under the same names.
part of game

// Returns false, and changes nothing, if the move isn't allowed.
pub fn Game.play(edit self, move: Move) -> Bool {
  claim result == old @allows(move)
  claim if not result { identical(self, old self) }

  // RULE: The turns come in order.

  // No turn is skipped or repeated. So the big day, which several claims here make an exception of,
  // comes once, after the exchange.
  claim turn(self) == turn(old self) + one_if(result and ends_turn(move))
  claim @schedule == old @schedule
  claim if old @phase == :ending { not result }

  // RULE: Every item is accounted for.

  // Every item stays in its own suitcase, with all its damage, and what's gone stays gone.
  claim carries_on(old @yours, @yours) and carries_on(old @theirs, @theirs)

  // Nothing of theirs is taken out unless you choose it, and on the big day it's out of your reach.
  claim every slot in 0..capacity {
    @theirs.things[slot].outings.size == old @theirs.things[slot].outings.size
      or move == :improvise(slot)
  }

  // RULE: A present is your choice, and is final.

  // At the exchange, any gift of yours can be given for any grievance that hasn't had a present.
  claim if move is :make_amends(present, wronged) {
    result
      == (old @phase == :exchange
        and old @yours.things[present].rating(:gift) > 0
        and amends.grievance(old @theirs.things[wronged]) > 0
        and old @theirs.things[wronged].made_up_with is none)
  }

  // What's given was still yours to give, both things record it, and goodwill doesn't fall.
  claim if result and move is :make_amends(present, wronged) {
    not old @yours.things[present].is_gone()
      and @yours.things[present].status() == :given_away
      and @yours.things[present].given_for == @theirs.things[wronged].item
      and @theirs.things[wronged].made_up_with is some(given)
      and given.item == @yours.things[present].item
      and given.worth == amends.worth(old @yours.things[present])
      and @latest_present == present
      and @goodwill >= old @goodwill
  } else {
    @latest_present == old @latest_present
  }

  // Nothing else becomes a present, and nothing else is made up for.
  claim every slot in 0..capacity {
    @yours.things[slot].given_for == old @yours.things[slot].given_for
      or (move is :make_amends(present, _) and present == slot)
  }

  claim every slot in 0..capacity {
    @theirs.things[slot].made_up_with == old @theirs.things[slot].made_up_with
      or (move is :make_amends(_, wronged) and wronged == slot)
  }

  // A present can't be used or mended afterward.
  claim every slot in 0..capacity {
    if old @yours.things[slot].given_for is not none {
      @yours.things[slot].outings == old @yours.things[slot].outings
    }
  }

  // RULE: The big day touches only what you choose.

  claim if old @phase == :big_day { @theirs == old @theirs }

  // The big day touches only the item that you choose to use or to mend.
  claim every slot in 0..capacity {
    if old @phase == :big_day and move != :improvise(slot) and not mends(move, slot) {
      @yours.things[slot] == old @yours.things[slot]
    }
  }

  // And mending that item doesn't take it out.
  claim every slot in 0..capacity {
    if mends(move, slot) {
      @yours.things[slot].outings.size == old @yours.things[slot].outings.size
    }
  }

  // RULE: The stranger never uses what you've forbidden.

  // Until the big day, an item that you've forbidden is never taken out or mended.
  claim every slot in 0..capacity {
    if old @phase != :big_day and old @yours.things[slot].is_forbidden {
      @yours.things[slot].outings == old @yours.things[slot].outings
    }
  }

  // You can forbid anything that the stranger still has, and only you can lift the ban.
  spec is_in_their_hands = old @phase is not :carousel | :exchange | :big_day | :ending
  claim if move is :forbid(slot) and is_in_their_hands and not old @yours.things[slot].is_gone() {
    @yours.things[slot].is_forbidden
  }

  claim every slot in 0..capacity {
    if old @yours.things[slot].is_forbidden and move != :allow(slot) {
      @yours.things[slot].is_forbidden
    }
  }

  // Only you can set a ban, and you can lift any that you've set, so "the best that you allow" is
  // up to you alone.
  claim every slot in 0..capacity {
    if @yours.things[slot].is_forbidden and move != :forbid(slot) {
      old @yours.things[slot].is_forbidden
    }
  }

  claim if move is :allow(slot) and is_in_their_hands and not old @yours.things[slot].is_gone() {
    not @yours.things[slot].is_forbidden
  }

  // RULE: The stranger takes the best that you allow.

  // Whatever the stranger takes out is the best that they're allowed, and you've said yes to it.
  claim every slot in 0..capacity {
    if old @phase != :big_day
        and @yours.things[slot].outings.size != old @yours.things[slot].outings.size {
      move == :lend(slot) and is_best(old @yours, slot, old @their_occasion().need)
    }
  }

  // In a tie, it's the one that you suggested, or else the one that `best_for` claims to choose.
  claim if result and move is :lend(slot) {
    old @suggestion == slot
      or (old @suggestion is none and old @yours.best_for(old @their_occasion().need) == slot)
  }

  // They only go empty-handed when nothing that they're allowed would help.
  claim if result and move == :wish_luck {
    every thing in @yours.things {
      thing.is_forbidden or thing.rating(@their_occasion().need) == 0
    }
  }

  // RULE: A suggestion changes only their request.

  // While they wait, you can suggest anything that's still there, but for what they're asking for.
  claim if move is :suggest(slot) {
    result
      == (old @phase == :their_turn
        and not old @yours.things[slot].is_gone()
        and old @wanted() != slot)
  }

  // By itself a suggestion lends nothing, and changes no goodwill, question, rating or ban.
  claim if move is :suggest(_) {
    identical(self, Game { ..old self, suggestion: @suggestion, log: @log })
  }

  // It becomes their request just when it's allowed, and as good as the one that they had.
  claim if result and move is :suggest(slot) {
    @wanted() == (if is_as_good(old self, slot) { some(slot) } else { old @wanted() })
  }

  // No other move makes a suggestion, or brings one back. One stands until you say yes, forbid it
  // or allow something better, so it's never carried into another day.
  claim if move is not :suggest(_) {
    @suggestion == (if result and ends_suggestion(old self, move) { none } else { old @suggestion })
  }

  // RULE: Only you can have a story told.

  // A story adds to a rating, so it could make up for damage. One is only told by your move.
  claim every slot in 0..capacity {
    @yours.things[slot].is_explained
        == (old @yours.things[slot].is_explained
          or (result and move is :explain(told, _) and told == slot))
      and @theirs.things[slot].is_explained
        == (old @theirs.things[slot].is_explained or (result and move == :ask_about(slot)))
  }

  // RULE: A scene shows what happened, and its damage carries on.

  // A scene is judged on the item as it is by then, with all its damage, and goes into its history.
  // If the item comes back, it has the occasion's mishap, unmended.
  claim if result and move is :lend(slot) {
    was_taken(
      old @yours.things[slot],
      @yours.things[slot],
      old @their_occasion(),
      @their_scenes.last(),
    )
  }

  claim if result and move is :improvise(slot) {
    was_taken(
      if old @phase == :big_day { old @yours.things[slot] } else { old @theirs.things[slot] },
      if old @phase == :big_day { @yours.things[slot] } else { @theirs.things[slot] },
      old @your_occasion(),
      @your_scenes.last(),
    )
  }

  // With empty hands, the scene has no item in it, and is a disaster.
  claim if result and move == :go_without {
    is_empty_handed(@your_scenes.last(), old @your_occasion())
  }

  claim if result and move == :wish_luck {
    is_empty_handed(@their_scenes.last(), old @their_occasion())
  }

  // Facing an occasion adds one scene, no other move adds any, and none is ever rewritten.
  claim grows(old @your_scenes, @your_scenes, result and move is :improvise(_) | :go_without)
  claim grows(old @their_scenes, @their_scenes, result and move is :lend(_) | :wish_luck)

  // Each of you faces your own occasion for that day of the week, and not the other's.
  claim if result and move is :improvise(_) | :go_without {
    @your_scenes.last()?.occasion
      == (if old @phase == :big_day { @schedule.big_day } else { @schedule.yours[old @weekday] })
  }

  claim if result and move is :lend(_) | :wish_luck {
    @their_scenes.last()?.occasion == @schedule.theirs[old @weekday]
  }

  // RULE: Nothing is mended for free.

  // You mend one mark at a time, on the item that you choose, and each takes one from your kit.
  // That's one of their things in the week, and one of your own on the big day.
  spec you_mend = result and move is :mend_oldest(_) | :mend_mark(_, _)
  claim @repairs_left == old @repairs_left - one_if(you_mend)
  claim every slot in 0..capacity {
    repairs(@theirs.things[slot])
      == repairs(old @theirs.things[slot])
        + one_if(you_mend and mends(move, slot) and old @phase != :big_day)
  }

  // While the kit lasts you can choose any open mark, and that one alone is mended.
  claim if move is :mend_mark(slot, outing_index) {
    result
      == (old @phase is not :carousel | :exchange | :ending
        and old @repairs_left > 0
        and not old @at_hand(slot).is_gone()
        and old @at_hand(slot).outings.get(outing_index)?.mark is some(mark)
        and mark.mended_on is none)
  }

  claim if result and move is :mend_mark(slot, outing_index) {
    every i, outing in old @at_hand(slot).outings {
      @at_hand(slot).outings[i].mark?.mended_on
        == (if i == outing_index { some(@your_occasion().day) } else { outing.mark?.mended_on })
    }
  }

  // The only other repairs are the stranger's. They mend one mark of yours on Wednesday night and
  // one on Saturday night, if there's any that they may touch. Monday is weekday 0.
  spec is_mending_night = result and move == :say_goodnight and old @weekday is 2 | 5
  claim if not is_mending_night {
    every slot in 0..capacity {
      repairs(@yours.things[slot])
        == repairs(old @yours.things[slot])
          + one_if(you_mend and mends(move, slot) and old @phase == :big_day)
    }
  }

  claim if is_mending_night {
    @yours.things.sum(repairs)
      == old @yours.things.sum(repairs) + one_if(any thing in old @yours.things {
        could_be_mended(thing) and not thing.is_forbidden
      })
  }

  // A repair bears the day that it was made, which is how its tag knows who made it.
  claim every slot in 0..capacity {
    is_dated(old @yours.things[slot], @yours.things[slot], old @your_occasion().day)
      and is_dated(old @theirs.things[slot], @theirs.things[slot], old @your_occasion().day)
  }

  // RULE: A yes is for the day, and a no stands.

  // Each answer that you get is kept and goes on the phone, and there are no others in either.
  claim if result and move is :ask_permission(slot) {
    @log.size == old @log.size + 1
      and @log.last() is some(:asked_permission(about, need, is_granted))
      and about == @theirs.things[slot].item
      and need == @your_occasion().need
      and @answers
        == old @answers + [Answer { day: @your_occasion().day, item: about, need, is_granted }]
  } else {
    @answers == old @answers
      and every i in old @log.size..@log.size { @log[i] is not :asked_permission(_, _, _) }
  }

  // You have a yes from the answer that gives it until the next morning.
  claim every slot in 0..capacity {
    (@permission(slot) == :granted)
      == (if result and move == :ask_permission(slot) {
        @log.last() is some(:asked_permission(_, _, true))
      } else {
        old @permission(slot) == :granted
          and (@phase is not :your_turn | :big_day or @phase == old @phase)
      })
  }

  // Going against a no costs two if you own up and four if you're found out, however old the no
  // is. Nothing else costs that.
  claim if result and move is :improvise(slot) and old @phase == :your_turn {
    (@offense is some(wrong) and wrong.if_told == 2 and wrong.if_hidden == 4)
      == a_no_stands(old @answers, @theirs.things[slot].item, @your_occasion().need)
  }

  // RULE: Only a use without a yes leaves a grievance.

  // A use is remembered with whether it had one, and only a use without one adds to a grievance.
  claim if result and move is :improvise(slot) and old @phase == :your_turn {
    @theirs.things[slot].outings.last()?.had_a_yes == (old @permission(slot) == :granted)
  }

  claim every slot in 0..capacity {
    amends.grievance(@theirs.things[slot]) <= amends.grievance(old @theirs.things[slot])
      or (move == :improvise(slot) and old @permission(slot) != :granted)
  }

  // RULE: The exchange counts repairs, secrets and grievances.

  // The exchange starts from Sunday night's goodwill, plus your repairs, less your secrets.
  claim @before_grievances
    == (if @phase == :exchange and old @phase != :exchange {
      old @goodwill + (2 - @repairs_left) - @secrets.sum(secret => secret.offense.if_hidden)
    } else {
      old @before_grievances
    })

  // RULE: The phone keeps to the bans and the scenes.

  // The phone's log only grows. They never ask there for something forbidden, and the photo that
  // they send is of the scene that they've just had.
  claim @log.starts_with(old @log)
  claim every i in old @log.size..@log.size {
    match @log[i] {
      :they_propose(some(thing), _) => @yours.things.has(thing) and not thing.is_forbidden
      :they_report(scene) => @their_scenes.last() == scene
      else => true
    }
  }

  if not @allows(move) { return false }
  proof unfold Game.carry_out  // It has no claims of its own, so the prover has to read it.
  @carry_out(move)
  true
}

// Short of the ending, there's always a move that ends the turn, so any week can be finished.
pub proof fn is_never_stuck(game: Game) {
  claim if game.phase != :ending { game.allows(way_on(game)) and ends_turn(way_on(game)) }
}
