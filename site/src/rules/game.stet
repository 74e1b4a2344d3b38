// A week with the wrong suitcase: the state of a game, and the moves that it allows.
//
// `Game.play` is the only way to change a game. It asks `allows`, below, and then calls `carry_out`
// in game/effects.stet, so those two are all that it takes to follow a move. `play` itself is in
// game/claims.stet, with the rules that it's proved to keep.
import ./amends
import ./answers { Answer, Permission, a_no_stands }
import ./belonging { Belonging, Present }
import ./item { Need }
import ./manners { Goodwill, Offense }
import ./moves { Event, Move, Scene, Secret }
import ./occasion { Day, Occasion }
import ./suitcase { Slot, Suitcase, capacity, carries_on }

part game/claims, game/effects, game/specs

pub const week_length = 7
pub const questions_a_day = 2
pub const repairs_in_kit = 2

// Both weeks run from Monday to Sunday, so the stranger has just one Wednesday and one Saturday.
pub data Schedule {
  yours: [Occasion; week_length],
  theirs: [Occasion; week_length],
  big_day: Occasion,
}
  where big_day.day == :big_day
    and every i in 0..week_length { Int(yours[i].day) == i and Int(theirs[i].day) == i }

// The four phases from your_turn to their_outcome repeat for each day of the week.
pub table Phase | is_swapped: Bool {
  carousel      | false
  ground_rules  | true
  your_turn     | true
  your_outcome  | true
  their_turn    | true
  their_outcome | true
  exchange      | false
  big_day       | false
  ending        | false
}

pub type Weekday = Int where 0 <= it < week_length

// The claims below this type hold between moves. Their rules have more in game/claims.stet.
pub type Game {
  pub readonly schedule: Schedule,
  pub readonly yours: Suitcase,  // The one that you packed, whoever has it.
  pub readonly theirs: Suitcase,
  pub readonly phase: Phase = :carousel,
  pub readonly weekday: Weekday = 0,
  pub readonly goodwill: Goodwill = manners.first_goodwill,
  pub readonly before_grievances: Int = 0,  // The exchange's goodwill so far, with no bounds.
  pub readonly questions_left: Size = questions_a_day,
  pub readonly repairs_left: Size = repairs_in_kit,
  answers: List<Answer> = [],             // Read these through `permission`.
  pub readonly offense: Offense? = none,  // Today's, until it's told or hidden.
  pub readonly suggestion: Slot? = none,  // The one that's taken up, while they're asking for it.
  pub readonly secrets: List<Secret> = [],
  pub readonly latest_present: Slot? = none,
  pub readonly your_scenes: List<Scene> = [],
  pub readonly their_scenes: List<Scene> = [],
  pub readonly log: List<Event> = [],  // For the phone and the tags. No rule reads it.
}
  // RULE: The turns come in order.
  claim if @phase is :carousel | :ground_rules { @weekday == 0 and @answers.is_empty() }
  // RULE: A yes is for the day, and a no stands.
  // No answer is for a day that's still to come.
  claim every answer in @answers { Int(answer.day) <= @weekday }
  // RULE: The stranger never uses what you've forbidden.
  // No picture of the stranger's week shows them with something that was forbidden at the time.
  claim every scene in @their_scenes {
    if scene.thing is some(thing) { not thing.is_forbidden }
  }
  // RULE: The stranger takes the best that you allow.
  // A suggestion never has them asking for something that's forbidden, or less than the best.
  claim if @suggestion is some(slot) {
    @phase == :their_turn
      and not @yours.things[slot].is_forbidden
      and is_best(@yours, slot, @schedule.theirs[@weekday].need)
  }
  // RULE: The exchange counts repairs, secrets and grievances.
  // From the exchange on, what's left of every grievance comes off goodwill.
  claim if @phase is :exchange | :big_day | :ending {
    @goodwill == within_bounds(@before_grievances - @theirs.things.sum(amends.left))
  }
  // Amends never leave you better off than you'd have been without the grievances.
  claim if @phase is :exchange | :big_day | :ending {
    @goodwill <= within_bounds(@before_grievances)
  }

pub fn Game.new(take schedule: Schedule, take yours: Suitcase, take theirs: Suitcase) -> Game {
  claim result.schedule == schedule and result.yours == yours and result.theirs == theirs
  claim result.repairs_left == 2
    and result.suggestion is none
    and result.your_scenes.is_empty()
    and result.their_scenes.is_empty()

  Game { schedule, yours, theirs }
}

pub fn Game.your_occasion(self) -> Occasion {
  if @phase is :big_day | :ending { @schedule.big_day } else { @schedule.yours[@weekday] }
}

pub fn Game.their_occasion(self) -> Occasion { @schedule.theirs[@weekday] }

// The thing in this slot of whichever suitcase you have with you.
pub fn Game.at_hand(self, slot: Slot) -> Belonging {
  if @phase.is_swapped { @theirs.things[slot] } else { @yours.things[slot] }
}

// The item of yours that the stranger wants for today.
pub fn Game.wanted(self) -> Slot? {
  claim if @suggestion is none { result == @yours.best_for(@their_occasion().need) }

  if @suggestion is not none { @suggestion } else { @yours.best_for(@their_occasion().need) }
}

// The latest present, as it is in your suitcase's account.
pub fn Game.last_given(self) -> Belonging? { @latest_present.map(slot => @yours.things[slot]) }

// Where you stand on using one of their things today.
pub fn Game.permission(self, slot: Slot) -> Permission {
  answers.permission(@answers, @theirs.things[slot].item, @your_occasion())
}

pub fn Game.allows(self, move: Move) -> Bool {
  is_choosing = @phase is :your_turn | :big_day
  can_ask = @phase == :your_turn and @questions_left > 0
  has_kit = (@phase.is_swapped or is_choosing) and @repairs_left > 0
  need = @your_occasion().need
  match move {
    :take_last_bag => @phase == :carousel
    :begin_week => @phase == :ground_rules
    :ask_about(slot) => can_ask and not @at_hand(slot).is_explained
    :ask_permission(slot) => can_ask
      and @permission(slot) is :unasked | :refused_earlier
      and @at_hand(slot).rating(need) > 0
    :mend_oldest(slot) => has_kit and @at_hand(slot).needs_mending()
    :mend_mark(slot, outing_index) => has_kit and @at_hand(slot).can_mend(outing_index)
    :improvise(slot) => is_choosing and @at_hand(slot).rating(need) > 0
    :go_without => is_choosing
    :tell_all => @phase == :your_outcome
    :keep_quiet => @phase == :your_outcome and @offense is not none
    :forbid(slot) => @can_change_ban(slot) and not @yours.things[slot].is_forbidden
    :allow(slot) => @can_change_ban(slot) and @yours.things[slot].is_forbidden
    :suggest(slot) =>
      @phase == :their_turn and not @yours.things[slot].is_gone() and @wanted() != slot
    :explain(slot, words) =>
      @is_asked_for(slot) and not @yours.things[slot].is_explained and not words.is_blank()
    :lend(slot) => @is_asked_for(slot)
    :wish_luck => @phase == :their_turn and @wanted() is none
    :say_goodnight => @phase == :their_outcome
    :make_amends(present, wronged) =>
      @can_make_up_for(wronged) and amends.worth(@yours.things[present]) > 0
    :part_ways => @phase == :exchange
  }
}

pub fn Game.can_make_up_for(self, slot: Slot) -> Bool {
  @phase == :exchange
    and amends.grievance(@theirs.things[slot]) > 0
    and @theirs.things[slot].made_up_with is none
}

fn Game.can_change_ban(self, slot: Slot) -> Bool {
  @phase.is_swapped and not @yours.things[slot].is_gone()
}

fn Game.is_asked_for(self, slot: Slot) -> Bool { @phase == :their_turn and @wanted() == slot }
