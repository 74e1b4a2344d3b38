// Choosing a present, which changes nothing until it's confirmed.
import widgets/dialog
import ../art/things { ItemPicture }
import ../rules/amends
import ../rules/belonging { Belonging }
import ../rules/game { Game }
import ../rules/item { Item }
import ../rules/suitcase { Slot, capacity }
import ../session
import ../story/forecast
import ../story/trips { first_name }
import ./badges { DearSign }
import ./presses

pub view PresentPicker(game: Game, wronged: Slot, on.give: Slot, on.close) {
  // Another tab may give this away meanwhile, and then nothing is chosen.
  var picked: Item? = none
  live chosen = chosen_present(game, @picked, wronged)
  live press = presses.watch()

  theirs = game.theirs.things[wronged]
  name = first_name(session.trip.stranger)

  <dialog.Dialog class="picker" aria-label="Make amends" on.close={on.close()}>
    <h2 tabindex="-1" autofocus>"A present for the {theirs.item.noun}"</h2>
    <p>"The grievance is {amends.grievance(theirs)}, and you can give {name} one thing for it."</p>
    <div class="case owner-you" role="group" aria-label="What you could give">
      for slot in 0..capacity {
        if game.allows(:make_amends(slot, wronged)) {
          thing = game.yours.things[slot]
          <PresentChoice thing={thing} is_chosen={@chosen == slot} on.pick={@picked = thing.item}/>
        }
      }
    </div>
    <div class="decision">
      <div class="preview" role="status">
        if @chosen is some(slot) {
          <Preview game={game} present={slot} wronged={wronged}/>
        } else {
          <p>"Pick something to see what it would do. Nothing is given until you say so."</p>
        }
      </div>
      <div class="row">
        if @chosen is some(slot) {
          <button class="primary" on.click={if @press.is_first(event) { on.give(slot) }}>
            "Give the {game.yours.things[slot].item.noun}"
          </button>
        }
        <button on.click={on.close()}>"Never mind"</button>
      </div>
    </div>
  </dialog.Dialog>
}

fn chosen_present(game: Game, picked: Item?, wronged: Slot) -> Slot? {
  slot = try game.yours.slot_of(try picked)
  if game.allows(:make_amends(slot, wronged)) { slot } else { none }
}

view PresentChoice(thing: Belonging, is_chosen: Bool, on.pick) {
  <button
    class="plain pocket"
    data-present={thing.item.name}
    aria-pressed={is_chosen}
    on.click={on.pick()}
  >
    <ItemPicture item={thing.item} marks={thing.marks()}/>
    <span class="noun">{thing.item.label()}</span>
    <small class="worth">"Worth {amends.worth(thing)}"</small>
    if thing.item.is_precious() { <DearSign/> }
  </button>
}

view Preview(game: Game, present: Slot, wronged: Slot) {
  thing = game.yours.things[present]
  after = forecast.if_given(game, present, wronged)
  left = amends.left(after.theirs.things[wronged])
  big_day = game.schedule.big_day

  <ItemPicture item={thing.item} marks={thing.marks()}/>
  <div>
    <p>
      <strong>"Worth {amends.worth(thing)}"</strong>
      if left == 0 { ", which would settle it." } else { ", which would leave {left}." }
    </p>
    <p>
      if after.goodwill == game.goodwill {
        "Goodwill would stay at "
      } else {
        "Goodwill would go from {game.goodwill} to "
      }
      <strong>"{after.goodwill}"</strong>"."
    </p>
    <p>
      "Best left for your big day: "
      <strong>"{big_day.need.name} {forecast.best_rating(after.yours, big_day.need)}"</strong>
      ", against {big_day.bar}."
    </p>
    <small>"A present is final."</small>
  </div>
}
