// The picture and the words for whatever is happening now.
import ../art/meetings { Handover, Mixup }
import ../art/snapshot { Photo, Snapshot }
import ../rules/belonging { Belonging }
import ../rules/game { Game }
import ../rules/item { Item, Owner }
import ../rules/moves { Scene }
import ../rules/occasion { Occasion }
import ../session
import ../story/farewells
import ../story/forecast
import ../story/tags
import ../story/thread
import ../story/trips { first_name }
import ./badges { Score, VerdictBadge }
import ./goodwill { Hearts, mood }

// `fitting` is the item that you're trying on.
pub view Stage(game: Game, fitting: Belonging? = none, on.see_yours) {
  stranger = session.trip.stranger

  <section class="stage paper" id="stage" aria-label="Today" tabindex="-1">
    match game.phase {
      :ground_rules => <Discovery
        stranger={stranger}
        yours={game.yours.things.first_where(thing => not thing.is_forbidden)?.item}
        on.see_yours={on.see_yours()}
      />
      :your_outcome | :ending => if game.your_scenes.last() is some(scene) {
        <Outcome who={:you} scene={scene}/>
      }
      :their_outcome => if game.their_scenes.last() is some(scene) {
        <Outcome who={stranger} scene={scene}/>
      }
      :their_turn => <Predicament
        who={stranger}
        occasion={game.their_occasion()}
        thing={game.wanted().map(slot => game.yours.things[slot])}
      />
      :exchange => <Meeting game={game}/>
      else => <Predicament who={:you} occasion={game.your_occasion()} thing={fitting}/>
    }
  </section>
}

// The focus alone wouldn't scroll to a scene that's already partly in view.
pub fn show_stage() {
  Window.focus("stage")
  Window.scroll_to("stage")
}

view Discovery(stranger: Owner, yours: Item?, on.see_yours) {
  name = first_name(stranger)
  big_day = trips.schedule(session.trip).big_day

  <Mixup stranger={stranger} theirs={thread.oddity(stranger)} yours={yours}/>
  <div class="words">
    <small class="when">"Sunday night, at the hotel"</small>
    <h2>"This is not your suitcase."</h2>
    <p>
      "For a week you’ll live out of {name}’s, and {name} will live out of yours, always reaching for the best thing that you haven’t forbidden."
    </p>
    <p>
      "You get back whatever is left just before your big day, which calls for "
      <strong>{big_day.need.phrase}</strong>
      ". You may want to keep something safe."
    </p>
    <div class="row">
      <button class="primary" on.click={session.play(:begin_week)}>"Start the week"</button>
      <button on.click={on.see_yours()}>"Forbid something first"</button>
    </div>
  </div>
}

view Meeting(game: Game) {
  <Handover trip={session.trip} mood={mood(game.goodwill)} present={game.last_given()}/>
  <div class="words">
    <small class="when">"A week later, at first light"</small>
    <h2>"The exchange"</h2>
    for line in farewells.meeting(game, session.trip.stranger) { <p>{line}</p> }
    <Hearts goodwill={game.goodwill}/>
  </div>
}

view Predicament(who: Owner, occasion: Occasion, thing: Belonging?) {
  <Snapshot trip={session.trip} who={who} occasion={occasion} thing={thing} verdict={none}/>
  <div class="words">
    <Heading who={who} occasion={occasion}/>
    <p class.quoted={who != :you}>{occasion.setup}</p>
    <p class="demands">
      <span>
        "Calls for {occasion.need.phrase} " <Score need={occasion.need} number={occasion.bar}/>
      </span>
      if occasion.mishap is some(mishap) {
        <span>
          if mishap.harm is :stain(spill) { "Beware of {spill.name}" } else { "Hard on belongings" }
        </span>
      }
    </p>
    if who != :you and thing is some(wanted) {
      <p class="request">
        <strong>"{first_name(who)} wants your {wanted.item.noun}. "</strong>
        {forecast.request(wanted, occasion)}
        if wanted.item.is_precious() { " It’s dear to you, so a yes earns goodwill." }
      </p>
    }
  </div>
}

view Outcome(who: Owner, scene: Scene) {
  <Photo trip={session.trip} who={who} scene={scene}/>
  <div class="words">
    <Heading who={who} occasion={scene.occasion}/>
    <VerdictBadge verdict={scene.verdict}/>
    <p class="method">{tags.method(scene)}</p>
    <p class.quoted={who != :you}>{scene.occasion.outcome(scene.verdict)}</p>
    if tags.aftermath(scene) is some(harm) { <p class="aftermath">{harm}</p> }
  </div>
}

view Heading(who: Owner, occasion: Occasion) {
  <small class="when">
    if who == :you {
      {occasion.day.label}
    } else {
      "Meanwhile, {first_name(who)}’s {occasion.day.label}"
    }
  </small>
  <h2>{occasion.title}</h2>
}
