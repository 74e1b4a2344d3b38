// All that's saved: the ticket, what was packed, and the moves since. The game is replayed from
// these, so saved text can never put it in a state that the rules couldn't reach.
import json { Json }
import ./rules/game { Game }
import ./rules/item { Item }
import ./rules/moves { Move }
import ./rules/suitcase { capacity }
import ./story/trips { Trip }

pub data Journey {
  trip: Trip = :skarvoy,
  packed: List<Item> = [],
  is_checked_in: Bool = false,
  moves: List<Move> = [],
}

pub Journey is Json

// Returns none while you're still packing.
pub fn Journey.game(self) -> Game? {
  if not @is_checked_in { return none }
  var game = try trips.set_off(@trip, @packed)
  for move in @moves { _ = game.play(move) }
  game
}

// Returns false once the game has begun. A damaged save may say that it was checked in although it
// can't be played, and that's forgotten here, or its old moves would resume at the twelfth item.
fn Journey.open_for_packing(edit self) -> Bool {
  if @game() is not none { return false }
  @is_checked_in = false
  @moves.clear()
  true
}

// Puts an item in, or takes it out if it's there. Returns false if there's no room for it.
pub fn Journey.toggle(edit self, thing: Item) -> Bool {
  if not @open_for_packing() { return true }
  if @packed.find(thing) is some(position) {
    _ = @packed.remove(position)
  } else if @packed.size < capacity {
    @packed.push(thing)
  } else {
    return false
  }

  true
}

// Packs from the front of `spares` until the suitcase is full.
pub fn Journey.fill_up(edit self, spares: [Item]) {
  if not @open_for_packing() { return }
  for spare in spares {
    if @packed.size < capacity and not @packed.has(spare) { @packed.push(spare) }
  }
}

pub fn Journey.check_in(edit self) {
  if trips.set_off(@trip, @packed) is not none { @is_checked_in = true }
}

// A move that the game doesn't allow is dropped. It may come from a tab that's out of date.
pub fn Journey.play(edit self, move: Move) {
  if @game() is some(game) and game.allows(move) { @moves.push(move) }
}

pub fn Journey.choose_trip(edit self, trip: Trip) {
  if @open_for_packing() { @trip = trip }
}
