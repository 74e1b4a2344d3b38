// What the stranger raises at the exchange.
import ../art/snapshot { Portrait }
import ../art/things { ItemPicture }
import ../rules/amends
import ../rules/belonging { Belonging }
import ../rules/game { Game }
import ../session
import ../story/grievances
import ../story/trips { first_name }
import ./phone { mood }

pub view Grievances(game: Game) {
  stranger = session.trip.stranger
  wronged = amends.wronged(game.theirs)

  if wronged.is_empty() { return }
  <section class="grievances owner-{stranger.name}" aria-label="Grievances">
    <header>
      <h2>
        "{first_name(stranger)}’s {if wronged.size == 1 { "grievance" } else { "grievances" }}"
      </h2>
    </header>
    for turn, thing in wronged key thing.item {
      <Grievance game={game} thing={thing} turn={turn}/>
    }
  </section>
}

view Grievance(game: Game, thing: Belonging, turn: Size) {
  <article class="grievance paper" data-grievance={thing.item.name}>
    <header class.gone={thing.is_gone()}>
      <ItemPicture item={thing.item} marks={thing.marks()}/>
      <div>
        <h3>{thing.item.label()}</h3>
        <small class="cause">"Without a yes: {grievances.cause(thing)}"</small>
      </div>
      <span class="stamp cost">
        "−{amends.grievance(thing)}"<span class="sr-only">" goodwill"</span>
      </span>
    </header>
    <div class="speech">
      <Portrait who={thing.item.owner} mood={mood(game.goodwill)}/>
      <blockquote>{grievances.complaint(thing, turn)}</blockquote>
    </div>
  </article>
}
