// A plain model of what the claims leave out: which moves you may make, what the stranger agrees
// to, goodwill, and what goes on the phone. It reads the items and the turn from the real game,
// since those are proved. It mustn't call manners.stet or amends.stet, or a slip there would be in
// both.
import random
import ../story/trips { Trip }
import ./belonging { Belonging }
import ./game { Game }
import ./item { Item, Need, owned_by }
import ./moves { Event, Move }
import ./occasion { Day }
import ./suitcase { Objection, Slot, capacity }

type Model {
  goodwill: Int = 4,
  questions: Int = 2,
  kit: Int = 2,
  answers: Map<Item, Bool> = Map(),  // Today's.
  wont_lend: Set<Item> = Set(),
  wont_part_with: Set<Item> = Set(),
  guilt: Int? = none,             // What owning up to today would cost. Hiding it costs two more.
  taken_up: (Day, Slot)? = none,  // The suggestion that they last took up, and its day.
  secrets: List<(Day, Item, Int)> = [],
  yeses: Set<(Day, Item)> = Set(),
  total: Int = 0,                     // Goodwill at the exchange, before it's kept within 0 to 10.
  presents: Map<Item, Item> = Map(),  // By the thing that each made up for.
}

fn Model.request(self, game: Game) -> Slot? {
  their_day = game.schedule.theirs[game.weekday]
  if @taken_up is some((day, slot)) and day == their_day.day { return slot }
  game.yours.best_for(their_day.need)
}

fn Model.allows(self, game: Game, move: Move) -> Bool {
  phase = game.phase
  is_away = phase is not :carousel | :exchange | :big_day | :ending
  is_choosing = phase is :your_turn | :big_day
  can_ask = phase == :your_turn and @questions > 0
  (yours, theirs) = (game.yours.things, game.theirs.things)
  at_hand = if is_away { theirs } else { yours }
  need = (if is_away { game.schedule.yours[game.weekday] } else { game.schedule.big_day }).need
  wanted = @request(game)
  match move {
    :take_last_bag => phase == :carousel
    :begin_week => phase == :ground_rules
    :ask_about(slot) => can_ask and not theirs[slot].is_explained
    :ask_permission(slot) =>
      can_ask and theirs[slot].rating(need) > 0 and not @answers.has(theirs[slot].item)
    :mend_oldest(slot) => (is_away or is_choosing) and @kit > 0 and open_marks(at_hand[slot]) > 0
    :mend_mark(slot, outing_index) => @allows(game, :mend_oldest(slot))
      and at_hand[slot].outings.get(outing_index)?.mark is some(mark)
      and mark.mended_on is none
    :improvise(slot) => is_choosing and at_hand[slot].rating(need) > 0
    :go_without => is_choosing
    :tell_all => phase == :your_outcome
    :keep_quiet => phase == :your_outcome and @guilt is not none
    :forbid(slot) => is_away and not yours[slot].is_gone() and not yours[slot].is_forbidden
    :allow(slot) => is_away and not yours[slot].is_gone() and yours[slot].is_forbidden
    :suggest(slot) => phase == :their_turn and wanted != slot and not yours[slot].is_gone()
    :explain(slot, words) =>
      phase == :their_turn and wanted == slot and not yours[slot].is_explained and words != " "
    :lend(slot) => phase == :their_turn and wanted == slot
    :wish_luck => phase == :their_turn and wanted is none
    :say_goodnight => phase == :their_outcome
    :make_amends(present, wronged) => phase == :exchange
      and @grievance(theirs[wronged]) > 0
      and not @presents.has(theirs[wronged].item)
      and not @presents.values().has(yours[present].item)
      and yours[present].rating(:gift) > 0
    :part_ways => phase == :exchange
  }
}

fn open_marks(thing: Belonging) -> Int {
  if thing.is_gone() { 0 } else { thing.marks().count(mark => mark.mended_on is none) }
}

fn Model.would_agree(self, thing: Item, need: Need) -> Bool {
  comes_back = thing.fate(need) == :worn
  match thing.attachment {
    :ordinary => comes_back or @goodwill >= 2
    :dear => @goodwill >= (if comes_back { 5 } else { 8 })
    :priceless => comes_back and @goodwill >= 7
  }
}

fn Model.hear(edit self, thing: Item, need: Need, is_granted: Bool) {
  is_loan = thing.fate(need) == :worn
  @answers[thing] = is_granted
  if is_granted {
    _ = @wont_lend.swap_remove(thing)
    if not is_loan { _ = @wont_part_with.swap_remove(thing) }
  } else {
    @wont_part_with.add(thing)
    if is_loan { @wont_lend.add(thing) }
  }
}

fn Model.guilt_for(self, thing: Item, need: Need, is_harmed: Bool) -> Int? {
  if @answers.get(thing) is some(is_granted) {
    return if is_granted { none } else { 2 }
  }

  if (if thing.fate(need) == :worn { @wont_lend } else { @wont_part_with }).has(thing) { return 2 }
  if thing.attachment != :ordinary { 1 } else if is_harmed { 0 } else { none }
}

fn Model.grievance(self, thing: Belonging) -> Int {
  if thing.item.attachment == :ordinary { return 0 }
  var cost = 0
  for outing in thing.outings {
    had_a_yes = @yeses.has((outing.occasion.day, thing.item))
    if thing.item.fate(outing.occasion.need) != :worn {
      cost = if had_a_yes { 0 } else { 3 }
    } else if not had_a_yes and outing.mark is some(mark) and mark.mended_on is none {
      cost = 1
    }
  }

  if thing.item.attachment == :priceless { 2 * cost } else { cost }
}

fn objection_to(thing: Belonging, need: Need, asked_rating: Int) -> Objection? {
  match (thing.rating(need), thing.is_forbidden) {
    (0, _) => :no_use
    (_, true) => :forbidden
    (rating, false) => if rating == asked_rating { none } else { :second_best }
  }
}

fn Model.gain(edit self, change: Int) { @goodwill = min(10, max(0, @goodwill + change)) }

// Follows a move that was allowed, and returns what it should put on the phone.
fn Model.follow(edit self, before: Game, move: Move, after: Game) -> List<Event> {
  today = before.schedule.yours[before.weekday]
  their_day = before.schedule.theirs[before.weekday]
  (yours, theirs) = (after.yours.things, after.theirs.things)
  asked_before = @request(before)
  asked_rating = asked_before.map(slot => yours[slot].rating(their_day.need)) else 0
  if move is :forbid(slot) and asked_before == slot { @taken_up = none }
  if move is :allow(slot) and yours[slot].rating(their_day.need) > asked_rating { @taken_up = none }
  wanted = @request(after)
  proposal = Event.they_propose(wanted.map(slot => yours[slot]), their_day)
  match move {
    :take_last_bag => [:introduced]
    :begin_week => [:day_began(:monday)]
    :ask_about(slot) => {
      @questions -= 1
      [:asked_about(theirs[slot].item)]
    }
    :ask_permission(slot) => {
      is_granted = @would_agree(theirs[slot].item, today.need)
      @questions -= 1
      @hear(theirs[slot].item, today.need, is_granted)
      if is_granted { @yeses.add((today.day, theirs[slot].item)) }
      [:asked_permission(theirs[slot].item, today.need, is_granted)]
    }
    :mend_oldest(slot) | :mend_mark(slot, _) => {
      @kit -= 1
      if before.phase == :big_day { [] } else { [:you_mended(theirs[slot].item)] }
    }
    :improvise(slot) => {
      is_harmed = theirs[slot].is_gone() or today.mishap is not none
      if before.phase != :big_day {
        @guilt = @guilt_for(theirs[slot].item, today.need, is_harmed)
      }

      []
    }
    :go_without => []
    :tell_all => {
      @gain(-(@guilt.take() else 0))
      [:told(after.your_scenes[after.weekday], before.offense), :they_face(their_day), proposal]
    }
    :keep_quiet => {
      used = after.your_scenes[after.weekday].thing else panic("empty hands have nothing to hide")
      @secrets.push((today.day, used.item, (@guilt.take() else 0) + 2))
      [:kept_quiet, :they_face(their_day), proposal]
    }
    :forbid(slot) | :allow(slot) => {
      thing = yours[slot].item
      ban_change: Event = if move is :forbid(_) { :forbade(thing) } else { :allowed(thing) }
      asks_again = before.phase == :their_turn and wanted != asked_before
      if asks_again { [ban_change, proposal] } else { [ban_change] }
    }
    :suggest(slot) => {
      objection = objection_to(yours[slot], their_day.need, asked_rating)
      suggestion = Event.suggested(yours[slot].item, their_day.need, objection)
      if objection is not none { return [suggestion] }
      @taken_up = (their_day.day, slot)
      [suggestion, :they_propose(yours[slot], their_day)]
    }
    :explain(slot, _) => [:explained(yours[slot].item, "It’s old.")]
    :lend(slot) => {
      scene = after.their_scenes[after.weekday]
      @gain(Int(scene.verdict) - 1 + (if yours[slot].item.attachment == :ordinary { 0 } else { 1 }))
      [:lent(yours[slot].item), :they_report(scene)]
    }
    :wish_luck => {
      @gain(-1)
      [:wished_luck, :they_report(after.their_scenes[after.weekday])]
    }
    :say_goodnight => @sleep_on_it(before, after)
    :make_amends(present, wronged) => {
      given = before.yours.things[present]
      worth = given.rating(:gift) + (if given.item.attachment == :dear { 1 } else { 0 })
      @presents[theirs[wronged].item] = given.item
      @total += min(worth, @grievance(theirs[wronged]))
      @goodwill = min(10, max(0, @total))
      []
    }
    :part_ways => [:day_began(:big_day)]
  }
}

fn Model.sleep_on_it(edit self, before: Game, after: Game) -> List<Event> {
  if after.phase == :exchange {
    grievances = after.theirs.things.sum(thing => @grievance(thing))
    @total = @goodwill + 2 - @kit - @secrets.sum(secret => secret.2) - grievances
    @goodwill = min(10, max(0, @total))
    return []
  }

  @questions = 2
  @answers = Map()
  var events = List<Event>()
  for slot, thing in after.yours.things {
    if thing != before.yours.things[slot] { events.push(:they_mended(thing.item)) }
  }

  events + [Event.day_began(Day.all[after.weekday])]
}

// Each kind of move, with all the ways to make it.
fn every_move() -> List<List<Move>> {
  [
    [:take_last_bag, :begin_week, :tell_all, :keep_quiet, :wish_luck, :say_goodnight, :part_ways],
    [:go_without],
    List.filled_by(capacity, slot => Move.ask_about(slot)),
    List.filled_by(capacity, slot => Move.ask_permission(slot)),
    List.filled_by(capacity, slot => Move.mend_oldest(slot)),
    List.filled_by(capacity * 7, i => Move.mend_mark(i / 7, i % 7)),
    List.filled_by(capacity, slot => Move.improvise(slot)),
    List.filled_by(capacity, slot => Move.forbid(slot)),
    List.filled_by(capacity, slot => Move.allow(slot)),
    List.filled_by(capacity, slot => Move.explain(slot, " It’s old. ")),
    List.filled_by(capacity, slot => Move.explain(slot, " ")),
    List.filled_by(capacity, slot => Move.lend(slot)),
    List.filled_by(capacity * capacity, i => Move.make_amends(i / capacity, i % capacity)),
    List.filled_by(capacity, slot => Move.suggest(slot)),
  ]
}

// A generated list of moves seldom gets past Monday, so this draws each from those that are
// allowed, up to the ending. A grudging traveler starts by forbidding everything. One who has a
// favorite of the stranger's keeps asking for it and using it, so that its answers pile up.
// One who's tactful suggests something that they'd take up, if there is any.
test "a whole trip, played at random, agrees with a plain model" (
  trip: Trip,
  seed: u32,
  is_grudging: Bool,
  is_tactful: Bool,
  favorite: Slot?,
) {
  set_time_limit(120s)
  var dice = random.new(seed)
  var wardrobe = owned_by(:you)
  dice.shuffle(edit wardrobe)
  var game = try trips.set_off(trip, wardrobe[..capacity])
  var model = Model {}
  expect game.play(:take_last_bag)
  if is_grudging {
    for slot in 0..capacity { expect game.play(:forbid(slot)) }
  }

  kinds = every_move()
  while game.phase != :ending {
    allowed = kinds.map(kind => kind.filter(move => model.allows(game, move)))
    expect kinds.map(kind => kind.filter(move => game.allows(move))) == allowed
    open_kinds = allowed.filter(kind => not kind.is_empty())
    kind = open_kinds[dice.below(open_kinds.size)]
    favored = kind.first_where(it => match it {
      :ask_permission(slot) | :improvise(slot) => favorite == slot
      :suggest(slot) =>
        is_tactful and game.yours.objection_to(slot, game.their_occasion().need) is none
      else => false
    })

    move = favored else kind[dice.below(kind.size)]

    before = copy game
    expect game.play(move)
    expect game.log == before.log + model.follow(before, move, game)
    expect game.goodwill == model.goodwill and game.questions_left == model.questions
    expect game.offense?.if_told == model.guilt
    expect game.secrets.map(it => (it.day, it.item, it.offense.if_hidden)) == model.secrets
  }

  for thing in game.theirs.things {
    expect thing.made_up_with?.item == model.presents.get(thing.item)
  }

  expect game.yours.things.count(thing => thing.given_for is not none) == model.presents.size
  expect game.latest_present.map(slot => game.yours.things[slot].item)
    == model.presents.values().last()

  plan = trips.schedule(trip)
  expect game.your_scenes.map(scene => scene.occasion) == plan.yours[..] + [plan.big_day]
  expect game.their_scenes.map(scene => scene.occasion) == plan.theirs
}
