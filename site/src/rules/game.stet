// A week with the wrong suitcase. `play` is the only way to change a game, and its claims are the
// rules that the page keeps.
import ./amends
import ./belonging { Belonging, Present }
import ./item { Item, Need }
import ./manners { Goodwill, Offense, Permission }
import ./moves { Event, Move, Scene, Secret }
import ./occasion { Day, Occasion }
import ./suitcase { Slot, Suitcase, capacity, carries_on }

pub const week_length = 7
pub const texts_a_day = 2
pub const repairs_in_kit = 2

// Both weeks run from Monday to Sunday, so the stranger has just one Wednesday and one Saturday.
pub data Schedule {
  yours: [Occasion; week_length],
  theirs: [Occasion; week_length],
  big_day: Occasion,
}
  where big_day.day == :big_day
    and every i in 0..week_length { Int(yours[i].day) == i and Int(theirs[i].day) == i }

// The four phases from your_turn to their_outcome repeat for each day of the week.
pub table Phase | is_swapped: Bool {
  carousel      | false
  ground_rules  | true
  your_turn     | true
  your_outcome  | true
  their_turn    | true
  their_outcome | true
  exchange      | false
  big_day       | false
  ending        | false
}

pub type Weekday = Int where 0 <= it < week_length

pub type Game {
  pub readonly schedule: Schedule,
  pub readonly yours: Suitcase,  // The one that you packed, whoever has it.
  pub readonly theirs: Suitcase,
  pub readonly phase: Phase = :carousel,
  pub readonly weekday: Weekday = 0,
  pub readonly goodwill: Goodwill = manners.first_goodwill,
  pub readonly before_grievances: Int = 0,  // The exchange's goodwill so far, with no bounds.
  pub readonly texts_left: Size = texts_a_day,
  pub readonly repairs_left: Size = repairs_in_kit,
  pub readonly answers: [Permission; capacity] = [Permission.unasked; capacity],  // Today's.
  pub readonly offense: Offense? = none,  // Today's, until it's told or hidden.
  pub readonly suggestion: Slot? = none,  // The one that's taken up, while they're asking for it.
  pub readonly secrets: List<Secret> = [],
  pub readonly latest_present: Slot? = none,
  pub readonly your_scenes: List<Scene> = [],
  pub readonly their_scenes: List<Scene> = [],
  pub readonly log: List<Event> = [],
}
  claim if @phase is :carousel | :ground_rules { @weekday == 0 }
  // No picture of the stranger's week shows them with something that was forbidden at the time.
  claim every scene in @their_scenes {
    if scene.thing is some(thing) { not thing.is_forbidden }
  }
  // A suggestion never has them asking for something that's forbidden, or less than the best.
  claim if @suggestion is some(slot) {
    @phase == :their_turn
      and not @yours.things[slot].is_forbidden
      and is_best(@yours, slot, @schedule.theirs[@weekday].need)
  }
  // From the exchange on, what's left of every grievance comes off goodwill.
  claim if @phase is :exchange | :big_day | :ending {
    @goodwill == within_bounds(@before_grievances - @theirs.things.sum(amends.left))
  }
  // Amends never leave you better off than you'd have been without the grievances.
  claim if @phase is :exchange | :big_day | :ending {
    @goodwill <= within_bounds(@before_grievances)
  }

pub fn Game.new(take schedule: Schedule, take yours: Suitcase, take theirs: Suitcase) -> Game {
  claim result.schedule == schedule and result.yours == yours and result.theirs == theirs
  claim result.repairs_left == 2
    and result.suggestion is none
    and result.your_scenes.is_empty()
    and result.their_scenes.is_empty()

  Game { schedule, yours, theirs }
}

pub fn Game.your_occasion(self) -> Occasion {
  if @phase is :big_day | :ending { @schedule.big_day } else { @schedule.yours[@weekday] }
}

pub fn Game.their_occasion(self) -> Occasion { @schedule.theirs[@weekday] }

// The thing in this slot of whichever suitcase you have with you.
pub fn Game.at_hand(self, slot: Slot) -> Belonging {
  if @phase.is_swapped { @theirs.things[slot] } else { @yours.things[slot] }
}

// The item of yours that the stranger wants for today.
pub fn Game.wanted(self) -> Slot? {
  claim if @suggestion is none { result == @yours.best_for(@their_occasion().need) }

  if @suggestion is not none { @suggestion } else { @yours.best_for(@their_occasion().need) }
}

// The latest present, as it is in your suitcase's account.
pub fn Game.last_given(self) -> Belonging? { @latest_present.map(slot => @yours.things[slot]) }

// Where you stand on using one of their things for today's need. A yes is for the day, and a no
// lasts until a yes lifts it.
pub fn Game.permission(self, slot: Slot) -> Permission {
  if is_refused(@log, @theirs.things[slot].item, @your_occasion().need) { return :refused }
  if @answers[slot] == :granted { :granted } else { :unasked }
}

// The latest answer that bears on a use is the one that counts.
fn is_refused(log: [Event], thing: Item, need: Need) -> Bool {
  claim result == a_no_stands(log, thing, need)

  for event in reverse log {
    if event is :asked_permission(about, asked_for, is_granted)
        and about == thing
        and manners.bears_on(is_granted, thing.fate(asked_for).is_gone, thing.fate(need).is_gone) {
      return not is_granted
    }
  }

  false
}

pub fn Game.allows(self, move: Move) -> Bool {
  is_choosing = @phase is :your_turn | :big_day
  can_text = @phase == :your_turn and @texts_left > 0
  has_kit = (@phase.is_swapped or is_choosing) and @repairs_left > 0
  need = @your_occasion().need
  match move {
    :take_last_bag => @phase == :carousel
    :begin_week => @phase == :ground_rules
    :ask_about(slot) => can_text and not @at_hand(slot).is_explained
    :ask_permission(slot) =>
      can_text and @answers[slot] == :unasked and @at_hand(slot).rating(need) > 0
    :mend(slot) => has_kit and @at_hand(slot).needs_mending()
    :mend_mark(slot, outing) => has_kit and @at_hand(slot).can_mend(outing)
    :improvise(slot) => is_choosing and @at_hand(slot).rating(need) > 0
    :go_without => is_choosing
    :tell_all => @phase == :your_outcome
    :keep_quiet => @phase == :your_outcome and @offense is not none
    :forbid(slot) => @can_rule_on(slot) and not @yours.things[slot].is_forbidden
    :allow(slot) => @can_rule_on(slot) and @yours.things[slot].is_forbidden
    :suggest(slot) =>
      @phase == :their_turn and not @yours.things[slot].is_gone() and @wanted() != slot
    :explain(slot, words) =>
      @is_asked_for(slot) and not @yours.things[slot].is_explained and not words.is_blank()
    :lend(slot) => @is_asked_for(slot)
    :wish_luck => @phase == :their_turn and @wanted() is none
    :say_goodnight => @phase == :their_outcome
    :make_amends(present, wronged) =>
      @can_make_up_for(wronged) and amends.worth(@yours.things[present]) > 0
    :part_ways => @phase == :exchange
  }
}

pub fn Game.can_make_up_for(self, slot: Slot) -> Bool {
  @phase == :exchange
    and amends.grievance(@theirs.things[slot]) > 0
    and @theirs.things[slot].made_up_with is none
}

fn Game.can_rule_on(self, slot: Slot) -> Bool {
  @phase.is_swapped and not @yours.things[slot].is_gone()
}

fn Game.is_asked_for(self, slot: Slot) -> Bool { @phase == :their_turn and @wanted() == slot }

// Returns false, and changes nothing, if the move isn't allowed.
pub fn Game.play(edit self, move: Move) -> Bool {
  claim result == old @allows(move)
  claim if not result { identical(self, old self) }

  // The turns come in order, and none is skipped or repeated. So the big day, which several claims
  // here make an exception of, comes once, after the exchange.
  claim turn(self) == turn(old self) + one_if(result and ends_turn(move))
  claim @schedule == old @schedule
  claim if old @phase == :ending { not result }

  // Every item stays in its own suitcase, with all its damage, and what's gone stays gone.
  claim carries_on(old @yours, @yours) and carries_on(old @theirs, @theirs)

  // Until the big day, an item that you've forbidden is never taken out or mended.
  claim every slot in 0..capacity {
    if old @phase != :big_day and old @yours.things[slot].is_forbidden {
      @yours.things[slot].outings == old @yours.things[slot].outings
    }
  }

  // You can forbid anything that the stranger still has, and only you can lift the ban.
  spec is_in_their_hands = old @phase is not :carousel | :exchange | :big_day | :ending
  claim if move is :forbid(slot) and is_in_their_hands and not old @yours.things[slot].is_gone() {
    @yours.things[slot].is_forbidden
  }

  claim every slot in 0..capacity {
    if old @yours.things[slot].is_forbidden and move != :allow(slot) {
      @yours.things[slot].is_forbidden
    }
  }

  // Only you can set a ban, and you can lift any that you've set, so "the best that you allow" is
  // up to you alone.
  claim every slot in 0..capacity {
    if @yours.things[slot].is_forbidden and move != :forbid(slot) {
      old @yours.things[slot].is_forbidden
    }
  }

  claim if move is :allow(slot) and is_in_their_hands and not old @yours.things[slot].is_gone() {
    not @yours.things[slot].is_forbidden
  }

  // A story adds to a rating, so it could make up for damage. One is only told by your move.
  claim every slot in 0..capacity {
    @yours.things[slot].is_explained
        == (old @yours.things[slot].is_explained
          or (result and move is :explain(told, _) and told == slot))
      and @theirs.things[slot].is_explained
        == (old @theirs.things[slot].is_explained or (result and move == :ask_about(slot)))
  }

  // You mend one mark at a time, on the item that you choose, and each takes one from your kit.
  // That's one of their things in the week, and one of your own on the big day.
  spec you_mend = result and move is :mend(_) | :mend_mark(_, _)
  claim @repairs_left == old @repairs_left - one_if(you_mend)
  claim every slot in 0..capacity {
    repairs(@theirs.things[slot])
      == repairs(old @theirs.things[slot])
        + one_if(you_mend and mends(move, slot) and old @phase != :big_day)
  }

  // While the kit lasts you can choose any open mark, and that one alone is mended.
  claim if move is :mend_mark(slot, chosen) {
    result
      == (old @phase is not :carousel | :exchange | :ending
        and old @repairs_left > 0
        and not old @at_hand(slot).is_gone()
        and old @at_hand(slot).outings.get(chosen)?.mark is some(mark)
        and mark.mended_on is none)
  }

  claim if result and move is :mend_mark(slot, chosen) {
    every i, outing in old @at_hand(slot).outings {
      @at_hand(slot).outings[i].mark?.mended_on
        == (if i == chosen { some(@your_occasion().day) } else { outing.mark?.mended_on })
    }
  }

  // The only other repairs are the stranger's. They mend one mark of yours on Wednesday night and
  // one on Saturday night, if there's any that they may touch. Monday is weekday 0.
  spec is_mending_night = result and move == :say_goodnight and old @weekday is 2 | 5
  claim if not is_mending_night {
    every slot in 0..capacity {
      repairs(@yours.things[slot])
        == repairs(old @yours.things[slot])
          + one_if(you_mend and mends(move, slot) and old @phase == :big_day)
    }
  }

  claim if is_mending_night {
    @yours.things.sum(repairs)
      == old @yours.things.sum(repairs) + one_if(any thing in old @yours.things {
        could_be_mended(thing) and not thing.is_forbidden
      })
  }

  // A repair bears the day that it was made, which is how its tag knows who made it.
  claim every slot in 0..capacity {
    is_dated(old @yours.things[slot], @yours.things[slot], old @your_occasion().day)
      and is_dated(old @theirs.things[slot], @theirs.things[slot], old @your_occasion().day)
  }

  // Whatever the stranger takes out is the best that they're allowed, and you've said yes to it.
  claim every slot in 0..capacity {
    if old @phase != :big_day
        and @yours.things[slot].outings.size != old @yours.things[slot].outings.size {
      move == :lend(slot) and is_best(old @yours, slot, old @their_occasion().need)
    }
  }

  // In a tie, it's the one that you suggested, or else the one that `best_for` claims to choose.
  claim if result and move is :lend(slot) {
    old @suggestion == slot
      or (old @suggestion is none and old @yours.best_for(old @their_occasion().need) == slot)
  }

  // While they wait, you can suggest anything that's still there, but for what they're asking for.
  claim if move is :suggest(slot) {
    result
      == (old @phase == :their_turn
        and not old @yours.things[slot].is_gone()
        and old @wanted() != slot)
  }

  // By itself a suggestion lends nothing, and changes no goodwill, question, rating or ban.
  claim if move is :suggest(_) {
    identical(self, Game { ..old self, suggestion: @suggestion, log: @log })
  }

  // It becomes their request just when it's allowed, and as good as the one that they had.
  claim if result and move is :suggest(slot) {
    @wanted() == (if is_as_good(old self, slot) { some(slot) } else { old @wanted() })
  }

  // No other move makes a suggestion, or brings one back. One stands until you say yes, forbid it
  // or allow something better, so it's never carried into another day.
  claim if move is not :suggest(_) {
    @suggestion == (if result and ends_suggestion(old self, move) { none } else { old @suggestion })
  }

  // Nothing of theirs is taken out unless you choose it, and on the big day it's out of your reach.
  claim every slot in 0..capacity {
    @theirs.things[slot].outings.size == old @theirs.things[slot].outings.size
      or move == :improvise(slot)
  }

  claim if old @phase == :big_day { @theirs == old @theirs }

  // The big day touches only the item that you choose to use or to mend.
  claim every slot in 0..capacity {
    if old @phase == :big_day and move != :improvise(slot) and not mends(move, slot) {
      @yours.things[slot] == old @yours.things[slot]
    }
  }

  // And mending that item doesn't take it out.
  claim every slot in 0..capacity {
    if mends(move, slot) {
      @yours.things[slot].outings.size == old @yours.things[slot].outings.size
    }
  }

  // A scene is judged on the item as it is by then, with all its damage, and goes into its history.
  // If the item comes back, it has the occasion's mishap, unmended.
  claim if result and move is :lend(slot) {
    was_taken(
      old @yours.things[slot],
      @yours.things[slot],
      old @their_occasion(),
      @their_scenes.last(),
    )
  }

  claim if result and move is :improvise(slot) {
    was_taken(
      if old @phase == :big_day { old @yours.things[slot] } else { old @theirs.things[slot] },
      if old @phase == :big_day { @yours.things[slot] } else { @theirs.things[slot] },
      old @your_occasion(),
      @your_scenes.last(),
    )
  }

  // With empty hands, the scene has no item in it, and is a disaster.
  claim if result and move == :go_without {
    is_empty_handed(@your_scenes.last(), old @your_occasion())
  }

  claim if result and move == :wish_luck {
    is_empty_handed(@their_scenes.last(), old @their_occasion())
  }

  // Facing an occasion adds one scene, no other move adds any, and none is ever rewritten.
  claim grows(old @your_scenes, @your_scenes, result and move is :improvise(_) | :go_without)
  claim grows(old @their_scenes, @their_scenes, result and move is :lend(_) | :wish_luck)

  // Each of you faces your own occasion for that day of the week, and not the other's.
  claim if result and move is :improvise(_) | :go_without {
    @your_scenes.last()?.occasion
      == (if old @phase == :big_day { @schedule.big_day } else { @schedule.yours[old @weekday] })
  }

  claim if result and move is :lend(_) | :wish_luck {
    @their_scenes.last()?.occasion == @schedule.theirs[old @weekday]
  }

  // The phone's log only grows. They never ask there for something forbidden, and the photo that
  // they send is of the scene that they've just had.
  claim @log.starts_with(old @log)
  claim every i in old @log.size..@log.size {
    match @log[i] {
      :they_propose(some(thing), _) => @yours.things.has(thing) and not thing.is_forbidden
      :they_report(scene) => @their_scenes.last() == scene
      else => true
    }
  }

  // Each answer that you get goes in the log, and there are no others there.
  claim if result and move is :ask_permission(slot) {
    @log.size == old @log.size + 1
      and @log.last() is some(:asked_permission(about, need, _))
      and about == @theirs.things[slot].item
      and need == @your_occasion().need
  } else {
    every i in old @log.size..@log.size { @log[i] is not :asked_permission(_, _, _) }
  }

  // Going against a no costs two if you own up and four if you're found out, however old the no
  // is. Nothing else costs that.
  claim if result and move is :improvise(slot) and old @phase == :your_turn {
    (@offense is some(wrong) and wrong.if_told == 2 and wrong.if_hidden == 4)
      == a_no_stands(old @log, @theirs.things[slot].item, @your_occasion().need)
  }

  // They only go empty-handed when nothing that they're allowed would help.
  claim if result and move == :wish_luck {
    every thing in @yours.things {
      thing.is_forbidden or thing.rating(@their_occasion().need) == 0
    }
  }

  // You have a yes from the answer that gives it until the next morning.
  claim every slot in 0..capacity {
    (@answers[slot] == :granted)
      == (if result and move == :ask_permission(slot) {
        @log.last() is some(:asked_permission(_, _, true))
      } else {
        old @answers[slot] == :granted and (@phase != :your_turn or old @phase == :your_turn)
      })
  }

  // A use is remembered with whether it had one, and only a use without one adds to a grievance.
  claim if result and move is :improvise(slot) and old @phase == :your_turn {
    @theirs.things[slot].outings.last()?.had_a_yes == (old @answers[slot] == :granted)
  }

  claim every slot in 0..capacity {
    amends.grievance(@theirs.things[slot]) <= amends.grievance(old @theirs.things[slot])
      or (move == :improvise(slot) and old @answers[slot] != :granted)
  }

  // The exchange starts from Sunday night's goodwill, plus your repairs, less your secrets.
  claim @before_grievances
    == (if @phase == :exchange and old @phase != :exchange {
      old @goodwill + (2 - @repairs_left) - @secrets.sum(secret => secret.offense.if_hidden)
    } else {
      old @before_grievances
    })

  // At the exchange, any gift of yours can be given for any grievance that hasn't had a present.
  claim if move is :make_amends(present, wronged) {
    result
      == (old @phase == :exchange
        and old @yours.things[present].rating(:gift) > 0
        and amends.grievance(old @theirs.things[wronged]) > 0
        and old @theirs.things[wronged].made_up_with is none)
  }

  // What's given was still yours to give, both things record it, and goodwill doesn't fall.
  claim if result and move is :make_amends(present, wronged) {
    not old @yours.things[present].is_gone()
      and @yours.things[present].status() == :given_away
      and @yours.things[present].given_for == @theirs.things[wronged].item
      and @theirs.things[wronged].made_up_with is some(given)
      and given.item == @yours.things[present].item
      and given.worth == amends.worth(old @yours.things[present])
      and @latest_present == present
      and @goodwill >= old @goodwill
  } else {
    @latest_present == old @latest_present
  }

  // Nothing else becomes a present, and nothing else is made up for.
  claim every slot in 0..capacity {
    @yours.things[slot].given_for == old @yours.things[slot].given_for
      or (move is :make_amends(present, _) and present == slot)
  }

  claim every slot in 0..capacity {
    @theirs.things[slot].made_up_with == old @theirs.things[slot].made_up_with
      or (move is :make_amends(_, wronged) and wronged == slot)
  }

  // A present can't be used or mended afterward.
  claim every slot in 0..capacity {
    if old @yours.things[slot].given_for is not none {
      @yours.things[slot].outings == old @yours.things[slot].outings
    }
  }

  if not @allows(move) { return false }
  match move {
    :take_last_bag => @open_the_wrong_bag()
    :begin_week => @begin_day()
    :ask_about(slot) => @ask_about(slot)
    :ask_permission(slot) => @ask_permission(slot)
    :mend(slot) => @mend(slot, none)
    :mend_mark(slot, outing) => @mend(slot, outing)
    :improvise(slot) => if @phase == :big_day { @face_big_day(slot) } else { @face_today(slot) }
    :go_without => if @phase == :big_day { @face_big_day(none) } else { @face_today(none) }
    :tell_all => @tell_all()
    :keep_quiet => @keep_quiet()
    :forbid(slot) => @rule_on(slot, true)
    :allow(slot) => @rule_on(slot, false)
    :suggest(slot) => @suggest(slot)
    :explain(slot, words) => @explain(slot, words)
    :lend(slot) => @send_them_off(slot)
    :wish_luck => @send_them_off(none)
    :say_goodnight => @end_day()
    :make_amends(present, wronged) => @make_amends(present, wronged)
    :part_ways => @part_ways()
  }

  true
}

// Short of the ending, there's always a move that ends the turn, so any week can be finished.
pub proof fn is_never_stuck(game: Game) {
  claim if game.phase != :ending { game.allows(way_on(game)) and ends_turn(way_on(game)) }
}

spec fn way_on(game: Game) -> Move {
  match game.phase {
    :carousel => :take_last_bag
    :ground_rules => :begin_week
    :your_turn | :big_day => :go_without
    :your_outcome => :tell_all
    :their_turn => if game.wanted() is some(slot) { :lend(slot) } else { :wish_luck }
    :their_outcome => :say_goodnight
    :exchange | :ending => :part_ways
  }
}

// How many turns have gone by. There are two before the week, four in each day and two after.
spec fn turn(game: Game) -> Int {
  morning = 2 + 4 * game.weekday
  match game.phase {
    :carousel => 0
    :ground_rules => 1
    :your_turn => morning
    :your_outcome => morning + 1
    :their_turn => morning + 2
    :their_outcome => morning + 3
    :exchange => 30
    :big_day => 31
    :ending => 32
  }
}

spec fn ends_turn(move: Move) -> Bool {
  move is not :ask_about(_)
    | :ask_permission(_)
    | :mend(_)
    | :mend_mark(_, _)
    | :forbid(_)
    | :allow(_)
    | :suggest(_)
    | :explain(_, _)
    | :make_amends(_, _)
}

spec fn is_as_good(game: Game, slot: Slot) -> Bool {
  need = game.their_occasion().need
  game.wanted() is some(asked)
    and not game.yours.things[slot].is_forbidden
    and game.yours.things[slot].rating(need) == game.yours.things[asked].rating(need)
}

spec fn ends_suggestion(game: Game, move: Move) -> Bool {
  suggested = game.suggestion else return false
  need = game.their_occasion().need
  match move {
    :lend(_) => true
    :forbid(slot) => slot == suggested
    :allow(slot) => game.yours.things[slot].rating(need) > game.yours.things[suggested].rating(need)
    else => false
  }
}

spec fn mends(move: Move, slot: Int) -> Bool {
  move is :mend(mended) | :mend_mark(mended, _) and mended == slot
}

// There's a no that covers this use, and no yes has lifted it since. A no to a loan covers every
// use, and a yes to parting lifts every no. Any other answer is about its own kind of use.
spec fn a_no_stands(log: [Event], thing: Item, need: Need) -> Bool {
  any i in 0..log.size {
    log[i] is :asked_permission(refused, refused_for, false)
      and refused == thing
      and (is_loan(thing, refused_for) or not is_loan(thing, need))
      and not any later in i + 1..log.size {
        log[later] is :asked_permission(granted, granted_for, true)
          and granted == thing
          and (is_loan(thing, need) or not is_loan(thing, granted_for))
      }
  }
}

spec fn is_loan(thing: Item, need: Need) -> Bool { thing.fate(need) == :worn }

spec fn was_taken(before: Belonging, after: Belonging, occasion: Occasion, shown: Scene?) -> Bool {
  shown is some(scene)
    and before.rating(occasion.need) > 0
    and scene.occasion == occasion
    and scene.verdict == occasion.verdict(before.rating(occasion.need))
    and scene.thing == after
    and after.outings.size == before.outings.size + 1
    and after.outings.last() is some(outing)
    and outing.occasion == occasion
    and outing.verdict == scene.verdict
    and outing.mark?.mishap == (if after.is_gone() { none } else { occasion.mishap })
    and outing.mark?.mended_on is none
}

spec fn is_empty_handed(shown: Scene?, occasion: Occasion) -> Bool {
  shown is some(scene)
    and scene.occasion == occasion
    and scene.thing is none
    and scene.verdict == :disaster
}

spec fn grows(before: [Scene], after: [Scene], has_new_scene: Bool) -> Bool {
  after.size == before.size + one_if(has_new_scene)
    and every i in 0..before.size { after[i] == before[i] }
}

spec fn within_bounds(total: Int) -> Int { min(10, max(0, total)) }

spec fn one_if(condition: Bool) -> Int {
  if condition { 1 } else { 0 }
}

spec fn repairs(thing: Belonging) -> Int {
  thing.outings.count(outing => outing.mark is some(mark) and mark.mended_on is not none)
}

spec fn is_dated(before: Belonging, after: Belonging, today: Day) -> Bool {
  every i, outing in before.outings {
    after.outings[i].mark?.mended_on == outing.mark?.mended_on
      or after.outings[i].mark?.mended_on == today
  }
}

spec fn could_be_mended(thing: Belonging) -> Bool {
  not thing.is_gone()
    and any outing in thing.outings { outing.mark is some(mark) and mark.mended_on is none }
}

spec fn is_best(bag: Suitcase, slot: Int, need: Need) -> Bool {
  bag.things[slot].rating(need) > 0 and every other in bag.things {
    other.is_forbidden or other.rating(need) <= bag.things[slot].rating(need)
  }
}

fn Game.open_the_wrong_bag(edit self) {
  proved require @phase == :carousel

  @phase = :ground_rules
  @log.push(:introduced)
}

fn Game.begin_day(edit self) {
  proved require @phase is :ground_rules | :their_outcome

  @phase = :your_turn
  @texts_left = texts_a_day
  @answers = [Permission.unasked; capacity]
  @log.push(:day_began(@your_occasion().day))
}

fn Game.ask_about(edit self, slot: Slot) {
  proved require @phase == :your_turn

  @texts_left -= 1
  @theirs.explain(slot)
  @log.push(:asked_about(@theirs.things[slot].item))
}

fn Game.ask_permission(edit self, slot: Slot) {
  asked_for = @theirs.things[slot].item
  need = @your_occasion().need
  is_granted = manners.would_permit(asked_for, need, @goodwill)
  @texts_left -= 1
  @answers[slot] = if is_granted { :granted } else { :refused }
  @log.push(:asked_permission(asked_for, need, is_granted))
}

fn Game.mend(edit self, slot: Slot, choice: Size?) {
  proved require if choice is some(outing) { @at_hand(slot).can_mend(outing) }
  proved require @phase.is_swapped or @phase == :big_day

  @repairs_left -= 1
  day = @your_occasion().day
  if @phase == :big_day { return @yours.mend(slot, choice, day) }
  @theirs.mend(slot, choice, day)
  @log.push(:you_mended(@theirs.things[slot].item))
}

// Plays out an occasion, with the thing in one slot or with empty hands.
fn live_through(
  edit bag: Suitcase,
  choice: Slot?,
  occasion: Occasion,
  had_a_yes: Bool = true,
) -> Scene {
  proved require if choice is some(slot) { not bag.things[slot].is_gone() }

  slot = choice else return Scene { occasion, verdict: occasion.verdict(0), thing: none }
  verdict = bag.take_to(slot, occasion, had_a_yes: had_a_yes)
  Scene { occasion, verdict, thing: bag.things[slot] }
}

fn Game.face_today(edit self, choice: Slot?) {
  proved require if choice is some(slot) { not @theirs.things[slot].is_gone() }
  proved require @phase == :your_turn

  today = @your_occasion()
  had_a_yes = choice is some(chosen) and @answers[chosen] == :granted
  @your_scenes.push(live_through(edit @theirs, choice, today, had_a_yes: had_a_yes))
  @phase = :your_outcome
  slot = choice else return
  thing = @theirs.things[slot]
  is_harmed = thing.is_gone() or today.mishap is not none
  @offense = manners.offense(@permission(slot), thing.item.attachment, is_harmed)
}

fn Game.face_big_day(edit self, choice: Slot?) {
  proved require if choice is some(slot) { not @yours.things[slot].is_gone() }
  proved require @phase == :big_day

  @your_scenes.push(live_through(edit @yours, choice, @schedule.big_day))
  @phase = :ending
}

fn Game.tell_all(edit self) {
  proved require @phase == :your_outcome

  offense = @offense.take()
  @goodwill = manners.shifted(@goodwill, -(offense?.if_told else 0))
  if @your_scenes.last() is some(scene) { @log.push(:told(scene, offense)) }
  @hear_their_news()
}

fn Game.keep_quiet(edit self) {
  if @offense.take() is some(offense) and @your_scenes.last()?.thing is some(thing) {
    @secrets.push(Secret { day: @your_occasion().day, item: thing.item, offense })
  }

  @log.push(:kept_quiet)
  @hear_their_news()
}

fn Game.hear_their_news(edit self) {
  @phase = :their_turn
  @log.push(:they_face(@their_occasion()))
  @propose()
}

fn Game.propose(edit self) {
  @log.push(:they_propose(@wanted().map(slot => @yours.things[slot]), @their_occasion().need))
}

// If a ruling changes what's best while the stranger is waiting for an answer, they ask again.
// A suggestion that's no longer among the best is forgotten.
fn Game.rule_on(edit self, slot: Slot, is_forbidden: Bool) {
  wanted_before = @wanted()
  ruled_on = @yours.things[slot].item
  need = @their_occasion().need
  @yours.set_forbidden(slot, is_forbidden)
  if @suggestion is some(suggested) and @yours.objection_to(suggested, need) is not none {
    @suggestion = none
  }

  @log.push(if is_forbidden { :forbade(ruled_on) } else { :allowed(ruled_on) })
  if @phase == :their_turn and @wanted() != wanted_before { @propose() }
}

fn Game.suggest(edit self, slot: Slot) {
  proved require @phase == :their_turn

  need = @their_occasion().need
  objection = @yours.objection_to(slot, need)
  @log.push(:suggested(@yours.things[slot].item, need, objection))
  if objection is not none { return }
  @suggestion = slot
  @propose()
}

fn Game.explain(edit self, slot: Slot, words: Str) {
  proved require @is_asked_for(slot)

  @yours.explain(slot)
  @log.push(:explained(@yours.things[slot].item, words.trim()))
}

// The stranger warms to you for a triumph, and for the loan of something dear.
fn Game.send_them_off(edit self, choice: Slot?) {
  proved require if choice is some(slot) {
    not @yours.things[slot].is_gone() and not @yours.things[slot].is_forbidden
  }

  today = @their_occasion()
  scene = live_through(edit @yours, choice, today)
  for_verdict = match scene.verdict {
    :triumph => 1
    :scrape => 0
    :disaster => -1
  }

  for_trust = if scene.thing is some(thing) and thing.item.attachment != :ordinary { 1 } else { 0 }
  @goodwill = manners.shifted(@goodwill, for_verdict + for_trust)
  @log.push(if scene.thing is some(thing) { :lent(thing.item) } else { :wished_luck })
  @log.push(:they_report(scene))
  @their_scenes.push(scene)
  @suggestion = none
  @phase = :their_outcome
}

fn Game.end_day(edit self) {
  proved require @phase == :their_outcome

  today = @their_occasion().day
  if today is :wednesday | :saturday { @let_them_mend(today) }
  if @weekday == week_length - 1 { return @exchange_bags() }
  @weekday += 1
  @begin_day()
}

fn Game.let_them_mend(edit self, day: Day) {
  proved require @phase == :their_outcome

  slot =
    @yours.things.find_where(thing => thing.needs_mending() and not thing.is_forbidden) else return
  @yours.mend(slot, none, day)
  @log.push(:they_mended(@yours.things[slot].item))
}

// The stranger opens their own suitcase, and sees your repairs, your secrets and what they've lost.
fn Game.exchange_bags(edit self) {
  proved require @phase == :their_outcome

  repairs = repairs_in_kit - @repairs_left
  @before_grievances = @goodwill + repairs - @secrets.sum(secret => secret.offense.if_hidden)
  @goodwill = amends.parting_goodwill(@before_grievances, @theirs)
  @phase = :exchange
}

fn Game.make_amends(edit self, present: Slot, wronged: Slot) {
  proved require @allows(:make_amends(present, wronged))
  claim @goodwill >= old @goodwill

  thing = @yours.things[present]
  @theirs.accept(wronged, Present { item: thing.item, worth: amends.worth(thing) })
  @yours.give(present, @theirs.things[wronged].item)
  @latest_present = present
  @goodwill = amends.parting_goodwill(@before_grievances, @theirs)
}

fn Game.part_ways(edit self) {
  proved require @phase == :exchange

  @phase = :big_day
  @log.push(:day_began(:big_day))
}
