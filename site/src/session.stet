// The page's state, which is saved in the browser and is the same in every tab.
import random
import storage
import widgets/toasts
import ./journey { Journey }
import ./rules/item { Item, owned_by }
import ./rules/moves { Move }
import ./story/trips { Trip }

live saved = storage.slot("suitcase", Journey())

pub live shown = @saved.value
pub live trip = @shown.trip
pub live packed = @shown.packing_list()
pub live game = @shown.game()
pub live is_damaged = @saved.is_unreadable or @shown.is_damaged()

// A press is meant for the journey that was on the screen. If another tab has changed that since,
// the press is dropped, and this tab catches up.
fn save(seen: Journey, changed: Journey) {
  was_seen = @saved.change(it => {
    if it != seen { return false }
    it = changed
    true
  })

  if not was_seen {
    toasts.show("Another tab had moved on, so that didn’t count.")
  }
}

fn change<R: Owned>(make_change: fn(edit Journey) -> R) -> R {
  var changed = copy @shown
  answer = make_change(edit changed)
  save(@shown, changed)
  answer
}

pub fn choose_trip(chosen: Trip) { change(it => it.choose_trip(chosen)) }

pub fn toggle(thing: Item) -> Bool { change(it => it.toggle(thing)) }

pub fn pack_in_a_panic() {
  var spares = owned_by(:you)
  var generator = random.new(Random.below(1_000_000_000))
  generator.shuffle(edit spares)
  change(it => it.fill_up(spares))
}

pub fn check_in() { change(it => it.check_in()) }

pub fn play(move: Move) { change(it => it.play(move)) }

// `seen` is the journey that you were asked about, since the answer may be a long time coming.
pub fn start_over(seen: Journey) { save(seen, Journey(trip: seen.trip)) }

// Offers the next ticket along, so that there's a new stranger to meet.
pub fn travel_again(seen: Journey) {
  save(seen, Journey(trip: Trip.all[(Int(seen.trip) + 1) % Trip.all.size]))
}
