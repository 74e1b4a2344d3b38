// The luggage tag, which says all that's known about one item and offers what can be done with it.
import icons { Icon }
import ../rules/amends
import ../rules/answers { Permission }
import ../rules/belonging { Belonging }
import ../rules/game { Game }
import ../rules/item { Attachment, Need, Owner }
import ../rules/manners
import ../rules/moves { Move }
import ../rules/suitcase { Slot }
import ../session
import ../story/forecast
import ../story/grievances
import ../story/tags
import ../story/trips { first_name }
import ./badges { Score, StatusBadge }
import ./history { History }
import ./presses

pub view Tag(game: Game, owner: Owner, slot: Slot?, need: Need?, on.change_ban) {
  <aside class="tag" id="tag" aria-label="Luggage tag" tabindex="-1">
    if slot is some(at) {
      thing = if owner == :you { game.yours.things[at] } else { game.theirs.things[at] }
      is_at_hand = (owner == :you) != game.phase.is_swapped
      <header>
        <h3>{thing.item.label()}</h3>
        <StatusBadge status={thing.status()}/>
      </header>
      <Ratings thing={thing} need={need}/>
      <Provenance thing={thing} words={tags.explanation(thing, game.log)}/>
      if owner != :you and thing.is_explained { <Grudge thing={thing}/> }
      if is_at_hand { <Repairs game={game} slot={at} need={need}/> }
      if not is_at_hand {
        <BanButton key={at} game={game} slot={at} on.change_ban={on.change_ban()}/>
        if game.allows(:suggest(at)) { <Suggestion key={at} slot={at}/> }
      } else if need is not none {
        <Choices game={game} slot={at}/>
      }
      <History thing={thing}/>
    } else {
      <small>"If found, please return to"</small>
      <h3>{trips.full_name(owner)}</h3>
      <p>{hint(game, owner)}</p>
    }
  </aside>
}

fn hint(game: Game, owner: Owner) -> Text {
  if owner == :you and game.phase.is_swapped {
    "{first_name(session.trip.stranger)} has this suitcase. Pick anything in it to see how it’s faring, or to forbid it."
  } else if game.allows(:go_without) {
    "Pick something to try it on. The number beside it is how well it would do today."
  } else {
    "Pick something to have a closer look."
  }
}

view Ratings(thing: Belonging, need: Need?) {
  if thing.is_gone() { return }
  <p class="ratings">
    for each in Need.all {
      <span class.sought={need == each}><Score need={each} number={thing.rating(each)}/></span>
    }
  </p>
  if need is some(sought) and forecast.reckoning(thing, sought) is some(sum) {
    <small class="sum">{sum}</small>
  }
}

table sentiment(attachment: Attachment) -> Str {
  :ordinary  => "Not precious to"
  :dear      => "Dear to"
  :priceless => "Priceless to"
}

view Provenance(thing: Belonging, words: Text?) {
  owner = thing.item.owner

  if words is some(said) { <blockquote>{said}</blockquote> }
  if owner == :you {
    if thing.item.is_precious() { <small>"Dear to you."</small> }
  } else if thing.is_explained {
    <small>"{sentiment(thing.item.attachment)} {first_name(owner)}."</small>
  } else if not thing.is_gone() {
    <small>"Its story would add one, and tell you if it matters to {first_name(owner)}."</small>
  }
}

view Grudge(thing: Belonging) {
  cost = amends.grievance(thing)

  if cost > 0 {
    <p class="grudge">"Carries a grievance of {cost}: {grievances.cause(thing)}."</p>
  }
}

// The next mark's button takes the place of one that's mended, so a double click would use both
// repairs.
view Repairs(game: Game, slot: Slot, need: Need?) {
  live press = presses.watch()

  thing = game.at_hand(slot)

  if not any i in 0..thing.outings.size { game.allows(:mend_mark(slot, i)) } { return }
  <div class="repairs" role="group" aria-label="Sewing kit">
    for outing_index, outing in thing.outings key outing_index {
      repair = Move.mend_mark(slot, outing_index)
      if outing.mark is some(mark) and game.allows(repair) {
        <button class="small" on.click={if @press.is_first(event) { session.play(repair) }}>
          "Mend {outing.occasion.day.label}’s {tags.harm_name(mark.mishap.harm, thing.item)}"
          if need is some(sought) {
            <span class="gives">
              " → "
              <Score
                need={sought}
                number={forecast.rating_if_mended(thing, outing_index, game.your_occasion())}
              />
            </span>
          }
        </button>
      }
    }
    <small>"{game.repairs_left.with_noun("repair", "repairs")} left"</small>
  </div>
}

// What you can do with a thing in the suitcase that you have.
view Choices(game: Game, slot: Slot) {
  thing = game.at_hand(slot)
  is_theirs = game.phase.is_swapped
  permission = if is_theirs { game.permission(slot) } else { Permission.granted }

  if not thing.is_gone() {
    <p class="forecast">{forecast.forecast(thing, game.your_occasion())}</p>
    if is_theirs and thing.is_explained and permission != :granted {
      cost = forecast.grievance_if_taken(thing, game.your_occasion())
      if cost > 0 {
        <p class="grudge">
          "Without a yes, today’s use would leave a grievance of {cost}"
          if amends.grievance(thing) > 0 { " in all." } else { "." }
        </p>
      }
    }
    if is_theirs and permission != :unasked {
      <p class="answer" class.granted={permission == :granted} role="status">
        {answer_note(game, slot)}
      </p>
    }
  }
  <div class="choices">
    if is_theirs {
      <QuestionButton game={game} move={:ask_about(slot)}>"Ask its story"</QuestionButton>
      <QuestionButton game={game} move={:ask_permission(slot)}>"Ask to use it"</QuestionButton>
    }
    <button
      class="primary"
      disabled={not game.allows(:improvise(slot))}
      on.click={session.play(:improvise(slot))}
    >
      match permission {
        :granted => "Use it"
        :unasked => "Use it without asking"
        :refused_today | :refused_earlier => "Use it anyway"
      }
    </button>
  </div>
}

fn answer_note(game: Game, slot: Slot) -> Text {
  thing = game.at_hand(slot).item
  name = first_name(thing.owner)
  permission = game.permission(slot)
  if permission == :granted { return "{name} says yes, for today." }
  needed = manners.goodwill_needed(thing, game.your_occasion().need)
    else return "{name} says no, and always will."
  refusal = if permission == :refused_today { "says no" } else { "said no, and that still stands" }

  "{name} {refusal}. A yes would take {needed} goodwill."
}

view QuestionButton(game: Game, move: Move, children: view()) {
  <button disabled={not game.allows(move)} on.click={session.play(move)}>
    <Icon name={icons.message_circle}/>
    children()
  </button>
}

// What you can do with a thing of yours while the stranger has it. One button both forbids and
// allows, so a double click would undo itself.
view BanButton(game: Game, slot: Slot, on.change_ban) {
  live press = presses.watch()

  thing = game.yours.things[slot]

  if thing.is_gone() { return }

  move: Move = if thing.is_forbidden { :allow(slot) } else { :forbid(slot) }

  if thing.is_forbidden {
    <p class="forbidden">"Forbidden. {first_name(session.trip.stranger)} won’t touch it."</p>
  }
  <button
    on.click={
      if not @press.is_first(event) { return }
      on.change_ban()
      session.play(move)
    }
  >
    if thing.is_forbidden {
      <Icon name={icons.lock_open}/>"Allow it"
    } else {
      <Icon name={icons.lock}/>"Forbid it"
    }
  </button>
}

// The answer comes on the phone, which may be out of sight, so you're taken there. A thing that's
// turned down keeps its button, so a double click would suggest it twice.
view Suggestion(slot: Slot) {
  live press = presses.watch()

  fn suggest() {
    session.play(:suggest(slot))
    Window.focus("replies")
    Window.scroll_into_view("phone")
  }

  <button on.click={if @press.is_first(event) { suggest() }}>
    <Icon name={icons.message_circle}/>"Suggest this instead"
  </button>
}
