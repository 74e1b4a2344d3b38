// What the stranger raises at the exchange, and your chance to make amends.
import icons { Icon }
import ../art/snapshot { Portrait }
import ../art/things { ItemPicture }
import ../rules/amends
import ../rules/game { Game }
import ../rules/suitcase { Slot }
import ../session
import ../story/grievances
import ../story/tags
import ../story/trips { first_name }
import ./goodwill { mood }
import ./presents { PresentPicker }
import ./stage { show_stage }

pub view Grievances(game: Game) {
  stranger = session.trip.stranger
  wronged = amends.wronged(game.theirs)

  if wronged.is_empty() { return }
  <section class="grievances owner-{stranger.name}" aria-label="Grievances">
    <header>
      <h2>
        "{first_name(stranger)}’s {if wronged.size == 1 { "grievance" } else { "grievances" }}"
      </h2>
      <p>"You may give one thing of yours for a grievance, or nothing. It’s now or never."</p>
    </header>
    for turn, thing in wronged key thing.item {
      slot = game.theirs.slot_of(thing.item) else continue
      <Grievance game={game} slot={slot} turn={turn}/>
    }
  </section>
}

view Grievance(game: Game, slot: Slot, turn: Size) {
  var is_choosing = false

  // The stage has the stranger's answer, and the present in their hands.
  fn give(present: Slot) {
    @is_choosing = false
    session.play(:make_amends(present, slot))
    show_stage()
  }

  thing = game.theirs.things[slot]

  <article class="grievance paper" data-grievance={thing.item.name}>
    <header class.gone={thing.is_gone()}>
      <ItemPicture item={thing.item} marks={thing.marks()}/>
      <div>
        <h3>{thing.item.label()}</h3>
        <small class="cause">"Without a yes: {grievances.cause(thing)}"</small>
      </div>
      <span class="stamp cost">
        "−{amends.grievance(thing)}"<span class="sr-only">" goodwill"</span>
      </span>
    </header>
    <div class="speech">
      <Portrait who={thing.item.owner} mood={mood(game.goodwill)}/>
      <blockquote>{grievances.complaint(thing, turn)}</blockquote>
    </div>
    <footer>
      if thing.made_up_with is some(present) {
        <p>
          <strong>"You gave your {present.item.noun}, worth {present.worth}. "</strong>
          {tags.balance(thing)}
        </p>
      } else if game.yours.things.any(yours => amends.worth(yours) > 0) {
        <button on.click={@is_choosing = true}>
          <Icon name={icons.gift}/>"Make amends for the {thing.item.noun}"
        </button>
      } else {
        <p>"You have nothing left that would do as a present."</p>
      }
    </footer>
  </article>
  if @is_choosing and game.can_make_up_for(slot) {
    <PresentPicker
      game={game}
      wronged={slot}
      on.give={give(value)}
      on.close={@is_choosing = false}
    />
  }
}
