// The big day's outcome, a postcard from the stranger, and the week to look back on.
import widgets/dialog
import widgets/tabs
import widgets/toasts
import ../art/snapshot { Photo, Portrait }
import ../rules/game { Game }
import ../rules/item { Owner }
import ../rules/moves { Scene }
import ../session
import ../story/farewells
import ../story/tags
import ../story/trips { first_name }
import ./accounts { Accounts }
import ./badges { VerdictBadge }
import ./goodwill { Hearts, mood }
import ./stage { Stage, show_stage }

table Keepsake | label: Str {
  album        | "The album"
  tags         | "The luggage tags"
}

pub view Ending(game: Game) {
  var keepsake = Keepsake.album

  task show_the_top { show_stage() }

  action copy_the_week() {
    skip if running

    if await Clipboard.write(farewells.retelling(game, session.trip)) {
      toasts.show("Copied, for telling a friend.", kind: :success)
    } else {
      toasts.show("This browser wouldn’t copy it.", kind: :error)
    }
  }

  action travel_again() {
    skip if running

    seen = session.shown
    detail = "This week’s album and stories will go, and you’ll be packing for the next flight."
    if await dialog.confirm(
      "Lose another suitcase?",
      detail,
      accept: "Yes, pack again",
      is_destructive: true,
    ) {
      session.travel_again(seen)
    }
  }

  <main class="closing">
    <Stage game={game}/>
    <Postcard game={game} stranger={session.trip.stranger}/>
    <tabs.Tabs
      id="keepsakes"
      aria-label="Looking back"
      items={Keepsake.all}
      selected={@keepsake}
      on.select={@keepsake = value}
    >
      view label(each) { {each.label} }
    </tabs.Tabs>
    <tabs.Panel id="keepsakes" class="pages">
      match @keepsake {
        :album => {
          <Album who={:you} scenes={game.your_scenes}/>
          <Album who={session.trip.stranger} scenes={game.their_scenes}/>
        }
        :tags => <Accounts game={game}/>
      }
    </tabs.Panel>
    <div class="row onward">
      <button on.click={copy_the_week()}>"Copy the story"</button>
      <button class="primary" on.click={travel_again()}>"Lose another suitcase"</button>
    </div>
  </main>
}

view Postcard(game: Game, stranger: Owner) {
  <section class="postcard paper owner-{stranger.name}" aria-label="A postcard">
    <div class="message">
      <p>{farewells.postcard(stranger, farewells.terms(game.goodwill))}</p>
      for line in farewells.afterthoughts(game, stranger) { <p>{line}</p> }
      <p>"— {first_name(stranger)}"</p>
      if farewells.postscript(game) is some(line) { <p>{line}</p> }
    </div>
    <div class="address">
      <Portrait who={stranger} mood={mood(game.goodwill)}/>
      <small>"Three weeks later"</small>
      <Hearts goodwill={game.goodwill}/>
    </div>
  </section>
}

view Album(who: Owner, scenes: [Scene]) {
  <section class="album">
    <h2>
      if who == :you { "Your week " } else { "{first_name(who)}’s week " }
      <small>{farewells.score(scenes)}</small>
    </h2>
    for scene in scenes key scene.occasion.day {
      <figure>
        <Photo trip={session.trip} who={who} scene={scene}/>
        <VerdictBadge verdict={scene.verdict}/>
        <figcaption><strong>"{scene.occasion.title}. "</strong>{tags.method(scene)}</figcaption>
      </figure>
    }
  </section>
}
