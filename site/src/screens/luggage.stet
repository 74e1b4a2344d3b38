// An open suitcase, with the tag of whichever item is picked out.
import icons { Icon }
import widgets/tabs
import ../art/things { ItemPicture }
import ../rules/belonging { Belonging }
import ../rules/game { Game }
import ../rules/item { Need, Owner }
import ../rules/suitcase { Slot, capacity }
import ../session
import ../story/trips { first_name }
import ./badges { DearSign, Score, StatusBadge }
import ./tag { Tag }

pub view Luggage(game: Game, edit owner: Owner, edit picked: Slot?) {
  live bag = if @owner == :you { game.yours } else { game.theirs }
  live need = need_for(game, @owner)
  live owners: List<Owner> = if game.phase.is_swapped {
    [session.trip.stranger, :you]
  } else {
    [:you]
  }

  // While the stranger is waiting for an answer, the tag starts on the item that they want.
  live wanted = if @owner == :you and game.phase == :their_turn { game.wanted() } else { none }
  live shown = if @picked is not none { @picked } else { @wanted }

  // On a phone the tag is under the suitcase, where it may be out of sight.
  fn pick(slot: Slot) {
    @picked = slot
    if Window.matches_media("(max-width: 640px)") { Window.scroll_into_view("tag") }
  }

  <section class="luggage" aria-label="Luggage">
    <header>
      <tabs.Tabs
        id="bags"
        aria-label="Suitcases"
        items={@owners}
        selected={@owner}
        on.select={(@owner, @picked) = (value, none)}
      >
        view label(whose) {
          if whose == :you { "Your suitcase" } else { "{first_name(whose)}’s suitcase" }
        }
      </tabs.Tabs>
      if game.allows(:go_without) {
        <button class="ghost small" on.click={session.play(:go_without)}>"Go empty-handed"</button>
      }
    </header>
    <tabs.Panel id="bags" class="contents">
      <div class="case owner-{@owner.name}">
        for slot in 0..capacity {
          <Pocket
            thing={@bag.things[slot]}
            need={@need}
            has_bans={game.phase.is_swapped}
            is_picked={@shown == slot}
            on.pick={pick(slot)}
          />
        }
      </div>
      // The tag stays on its item after a ban, or a second click would forbid the next best too.
      <Tag game={game} owner={@owner} slot={@shown} need={@need} on.change_ban={@picked = @shown}/>
    </tabs.Panel>
  </section>
}

// The need that this suitcase is being searched for, if it is.
fn need_for(game: Game, owner: Owner) -> Need? {
  match (game.phase, owner == :you) {
    (:your_turn, false) | (:big_day, true) => game.your_occasion().need
    (:their_turn, true) => game.their_occasion().need
    else => none
  }
}

view Pocket(thing: Belonging, need: Need?, has_bans: Bool, is_picked: Bool, on.pick) {
  // Their attachment to a thing is a secret until you ask.
  is_known = thing.item.owner == :you or thing.is_explained

  <button
    class="plain pocket"
    class.gone={thing.is_gone()}
    data-pocket={thing.item.name}
    aria-pressed={is_picked}
    on.click={on.pick()}
  >
    <ItemPicture item={thing.item} marks={thing.marks()}/>
    <span class="noun">{thing.item.label()}</span>
    if thing.status() != :packed { <StatusBadge status={thing.status()}/> }
    if need is some(sought) and not thing.is_gone() {
      <Score need={sought} number={thing.rating(sought)}/>
    }
    <span class="signs">
      if is_known and thing.item.is_precious() { <DearSign/> }
      if thing.is_forbidden and has_bans {
        <span class="ban"><Icon name={icons.lock}/><span class="sr-only">"Forbidden"</span></span>
      }
    </span>
  </button>
}
