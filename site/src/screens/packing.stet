// The first screen: choose a ticket, and pack twelve things.
import icons { Icon }
import widgets/toasts
import ../art/things { ItemPicture }
import ../rules/item { Item, Need, owned_by }
import ../rules/suitcase { capacity }
import ../session
import ../story/trips { Trip }
import ./badges { DearSign, Score }
import ./itinerary { Itinerary, Legend }
import ./presses

pub view Packing() {
  // Coming from the foot of the ending, the window would otherwise stay scrolled down.
  task show_the_top { Window.focus("title") }

  <main class="packing">
    <header>
      <div>
        <h1 id="title" tabindex="-1">"The Other Person’s Suitcase"</h1>
        <p>
          "Pack twelve things for an important week. Pack carefully. Somebody is going to need them."
        </p>
      </div>
      <div class="tickets" role="group" aria-label="Where to?">
        for trip in Trip.all { <Ticket trip={trip}/> }
      </div>
    </header>
    if session.is_damaged {
      <p class="notice paper" role="alert">
        <strong>"Your saved week couldn’t be read or played, "</strong>
        "so you’re back at packing."
        if not session.packed.is_empty() { " What could be salvaged is in your suitcase." }
      </p>
    }
    <Wardrobe/>
    <div class="bedside">
      <OpenCase/>
      <Itinerary trip={session.trip}/>
    </div>
  </main>
}

view Ticket(trip: Trip) {
  <button
    class="plain ticket"
    aria-label="Fly to {trip.town}"
    aria-pressed={trip == session.trip}
    on.click={session.choose_trip(trip)}
  >
    <span class="stub"><Icon name={icons.plane}/>{trip.code}</span>
    <span><strong>{trip.town}</strong><small>{trip.errand}</small></span>
  </button>
}

fn toggle(thing: Item) {
  if not session.toggle(thing) {
    toasts.show("It won’t shut with thirteen. Take something out first.")
  }
}

view Wardrobe() {
  <section class="wardrobe" aria-label="Your wardrobe">
    <Legend dear_to="you"/>
    <div class="shelves">
      for thing in owned_by(:you) { <Shelved thing={thing}/> }
    </div>
  </section>
}

view Shelved(thing: Item) {
  live press = presses.watch()

  <button
    class="plain shelved"
    aria-pressed={session.packed.has(thing)}
    data-item={thing.name}
    on.click={if @press.is_first(event) { toggle(thing) }}
  >
    <ItemPicture item={thing}/>
    <span class="noun">{thing.label()}</span>
    <span class="merits">
      for need in Need.all {
        if thing.merit(need) > 0 { <Score need={need} number={thing.merit(need)}/> }
      }
    </span>
    if thing.is_precious() { <DearSign label="Dear to you"/> }
  </button>
}

view OpenCase() {
  live room = capacity - session.packed.size

  <section class="to-pack" aria-label="Your suitcase">
    <div class="case owner-you" tabindex="-1">
      for thing in session.packed {
        <button
          class="plain pocket"
          aria-label="Take out the {thing.noun}"
          on.click={toggle(thing)}
        >
          <ItemPicture item={thing}/>
        </button>
      }
      for _spare in 0..@room { <span class="pocket vacant"></span> }
    </div>
    <footer>
      <p role="status">"{session.packed.size} of {capacity}"</p>
      <button disabled={@room <= 0} on.click={session.pack_in_a_panic()}>
        "Throw in the rest"
      </button>
      <button class="primary" disabled={@room > 0} on.click={session.check_in()}>
        "Check it in"
      </button>
    </footer>
  </section>
}
