// What each move does to a game, once it has been allowed.
part of game

fn Game.carry_out(edit self, move: Move) {
  proved require @allows(move)

  match move {
    :take_last_bag => @open_the_wrong_bag()
    :begin_week => @begin_day()
    :ask_about(slot) => @ask_about(slot)
    :ask_permission(slot) => @ask_permission(slot)
    :mend_oldest(slot) => @mend_mark(slot, @at_hand(slot).oldest_open_mark())
    :mend_mark(slot, outing_index) => @mend_mark(slot, outing_index)
    :improvise(slot) => if @phase == :big_day { @face_big_day(slot) } else { @face_today(slot) }
    :go_without => if @phase == :big_day { @face_big_day(none) } else { @face_today(none) }
    :tell_all => @tell_all()
    :keep_quiet => @keep_quiet()
    :forbid(slot) => @change_ban(slot, true)
    :allow(slot) => @change_ban(slot, false)
    :suggest(slot) => @suggest(slot)
    :explain(slot, words) => @explain(slot, words)
    :lend(slot) => @send_them_off(slot)
    :wish_luck => @send_them_off(none)
    :say_goodnight => @end_day()
    :make_amends(present, wronged) => @make_amends(present, wronged)
    :part_ways => @part_ways()
  }
}

fn Game.open_the_wrong_bag(edit self) {
  proved require @phase == :carousel

  @phase = :ground_rules
  @log.push(:introduced)
}

fn Game.begin_day(edit self) {
  proved require @phase is :ground_rules | :their_outcome

  @phase = :your_turn
  @questions_left = questions_a_day
  @log.push(:day_began(@your_occasion().day))
}

fn Game.ask_about(edit self, slot: Slot) {
  proved require @phase == :your_turn

  @questions_left -= 1
  @theirs.explain(slot)
  @log.push(:asked_about(@theirs.things[slot].item))
}

fn Game.ask_permission(edit self, slot: Slot) {
  proved require @phase == :your_turn

  asked_for = @theirs.things[slot].item
  today = @your_occasion()
  is_granted = manners.would_permit(asked_for, today.need, @goodwill)
  @questions_left -= 1
  @answers.push(Answer { day: today.day, item: asked_for, need: today.need, is_granted })
  @log.push(:asked_permission(asked_for, today.need, is_granted))
}

fn Game.mend_mark(edit self, slot: Slot, outing_index: Size) {
  proved require @at_hand(slot).can_mend(outing_index)
  proved require @phase.is_swapped or @phase == :big_day

  @repairs_left -= 1
  day = @your_occasion().day
  if @phase == :big_day { return @yours.mend_mark(slot, outing_index, day) }
  @theirs.mend_mark(slot, outing_index, day)
  @log.push(:you_mended(@theirs.things[slot].item))
}

// Plays out an occasion, with the thing in one slot or with empty hands.
fn live_through(
  edit bag: Suitcase,
  choice: Slot?,
  occasion: Occasion,
  had_a_yes: Bool = true,
) -> Scene {
  proved require if choice is some(slot) { not bag.things[slot].is_gone() }

  slot = choice else return Scene { occasion, verdict: occasion.verdict(0), thing: none }
  verdict = bag.take_to(slot, occasion, had_a_yes: had_a_yes)
  Scene { occasion, verdict, thing: bag.things[slot] }
}

fn Game.face_today(edit self, choice: Slot?) {
  proved require if choice is some(slot) { not @theirs.things[slot].is_gone() }
  proved require @phase == :your_turn

  today = @your_occasion()
  had_a_yes = choice is some(chosen) and @permission(chosen) == :granted
  @your_scenes.push(live_through(edit @theirs, choice, today, had_a_yes: had_a_yes))
  @phase = :your_outcome
  slot = choice else return
  thing = @theirs.things[slot]
  is_harmed = thing.is_gone() or today.mishap is not none
  @offense = manners.offense(@permission(slot), thing.item.attachment, is_harmed)
}

fn Game.face_big_day(edit self, choice: Slot?) {
  proved require if choice is some(slot) { not @yours.things[slot].is_gone() }
  proved require @phase == :big_day

  @your_scenes.push(live_through(edit @yours, choice, @schedule.big_day))
  @phase = :ending
}

fn Game.tell_all(edit self) {
  proved require @phase == :your_outcome

  offense = @offense.take()
  @goodwill = manners.shifted(@goodwill, -(offense?.if_told else 0))
  if @your_scenes.last() is some(scene) { @log.push(:told(scene, offense)) }
  @hear_their_news()
}

fn Game.keep_quiet(edit self) {
  if @offense.take() is some(offense) and @your_scenes.last()?.thing is some(thing) {
    @secrets.push(Secret { day: @your_occasion().day, item: thing.item, offense })
  }

  @log.push(:kept_quiet)
  @hear_their_news()
}

fn Game.hear_their_news(edit self) {
  @phase = :their_turn
  @log.push(:they_face(@their_occasion()))
  @propose()
}

fn Game.propose(edit self) {
  @log.push(:they_propose(@wanted().map(slot => @yours.things[slot]), @their_occasion()))
}

// If this changes what's best while the stranger is waiting for your reply, they ask again.
// A suggestion that's no longer among the best is forgotten.
fn Game.change_ban(edit self, slot: Slot, is_forbidden: Bool) {
  wanted_before = @wanted()
  thing = @yours.things[slot].item
  need = @their_occasion().need
  @yours.set_forbidden(slot, is_forbidden)
  if @suggestion is some(suggested) and @yours.objection_to(suggested, need) is not none {
    @suggestion = none
  }

  @log.push(if is_forbidden { :forbade(thing) } else { :allowed(thing) })
  if @phase == :their_turn and @wanted() != wanted_before { @propose() }
}

fn Game.suggest(edit self, slot: Slot) {
  proved require @phase == :their_turn

  need = @their_occasion().need
  objection = @yours.objection_to(slot, need)
  @log.push(:suggested(@yours.things[slot].item, need, objection))
  if objection is not none { return }
  @suggestion = slot
  @propose()
}

fn Game.explain(edit self, slot: Slot, words: Str) {
  proved require @is_asked_for(slot)

  @yours.explain(slot)
  @log.push(:explained(@yours.things[slot].item, words.trim()))
}

// The stranger warms to you for a triumph, and for the loan of something dear.
fn Game.send_them_off(edit self, choice: Slot?) {
  proved require if choice is some(slot) {
    not @yours.things[slot].is_gone() and not @yours.things[slot].is_forbidden
  }

  today = @their_occasion()
  scene = live_through(edit @yours, choice, today)
  for_verdict = match scene.verdict {
    :triumph => 1
    :scrape => 0
    :disaster => -1
  }

  for_trust = if scene.thing is some(thing) and thing.item.is_precious() { 1 } else { 0 }
  @goodwill = manners.shifted(@goodwill, for_verdict + for_trust)
  @log.push(if scene.thing is some(thing) { :lent(thing.item) } else { :wished_luck })
  @log.push(:they_report(scene))
  @their_scenes.push(scene)
  @suggestion = none
  @phase = :their_outcome
}

fn Game.end_day(edit self) {
  proved require @phase == :their_outcome

  today = @their_occasion().day
  if today is :wednesday | :saturday { @let_them_mend(today) }
  if @weekday == week_length - 1 { return @exchange_bags() }
  @weekday += 1
  @begin_day()
}

fn Game.let_them_mend(edit self, day: Day) {
  proved require @phase == :their_outcome

  slot =
    @yours.things.find_where(thing => thing.needs_mending() and not thing.is_forbidden) else return
  @yours.mend_mark(slot, @yours.things[slot].oldest_open_mark(), day)
  @log.push(:they_mended(@yours.things[slot].item))
}

// The stranger opens their own suitcase, and sees your repairs, your secrets and what they've lost.
fn Game.exchange_bags(edit self) {
  proved require @phase == :their_outcome

  repairs = repairs_in_kit - @repairs_left
  @before_grievances = @goodwill + repairs - @secrets.sum(secret => secret.offense.if_hidden)
  @goodwill = amends.parting_goodwill(@before_grievances, @theirs)
  @phase = :exchange
}

fn Game.make_amends(edit self, present: Slot, wronged: Slot) {
  proved require @allows(:make_amends(present, wronged))
  claim @goodwill >= old @goodwill

  thing = @yours.things[present]
  @theirs.accept(wronged, Present { item: thing.item, worth: amends.worth(thing) })
  @yours.give(present, @theirs.things[wronged].item)
  @latest_present = present
  @goodwill = amends.parting_goodwill(@before_grievances, @theirs)
}

fn Game.part_ways(edit self) {
  proved require @phase == :exchange

  @phase = :big_day
  @log.push(:day_began(:big_day))
}
