// The page's state, which is saved in the browser and is the same in every tab.
import random
import storage
import ./journey { Journey }
import ./rules/item { Item, owned_by }
import ./rules/moves { Move }
import ./story/trips { Trip }

live saved = storage.slot("suitcase", Journey())

pub live trip = @saved.value.trip
pub live packed = @saved.value.packing_list()
pub live game = @saved.value.game()

pub fn choose_trip(chosen: Trip) { @saved.change(it => it.choose_trip(chosen)) }

pub fn toggle(thing: Item) -> Bool { @saved.change(it => it.toggle(thing)) }

pub fn pack_in_a_panic() {
  var spares = owned_by(:you)
  var generator = random.new(Random.below(1_000_000_000))
  generator.shuffle(edit spares)
  @saved.change(it => it.fill_up(spares))
}

pub fn check_in() { @saved.change(it => it.check_in()) }

pub fn play(move: Move) { @saved.change(it => it.play(move)) }

pub fn start_over() { @saved.change(it => it = Journey(trip: it.trip)) }

// Offers the next ticket along, so that there's a new stranger to meet.
pub fn travel_again() {
  @saved.change(it => it = Journey(trip: Trip.all[(Int(it.trip) + 1) % Trip.all.size]))
}
