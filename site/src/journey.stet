// All that's saved: the ticket, what was packed, and the moves since. The game is replayed from
// these, so saved text can never put it in a state that the rules couldn't reach.
import json { Json }
import ./rules/game { Game }
import ./rules/item { Item }
import ./rules/moves { Move }
import ./rules/suitcase { capacity }
import ./story/trips { Trip }

pub data Journey {
  trip: Trip = :skarvoy,
  packed: List<Item> = [],
  is_checked_in: Bool = false,
  moves: List<Move> = [],
}

pub Journey is Json

// Returns none while you're still packing.
pub fn Journey.game(self) -> Game? {
  if not @is_checked_in { return none }
  var game = try trips.set_off(@trip, @packed)
  for move in @moves { _ = game.play(move) }
  game
}

// What's in the suitcase while you pack. A damaged save may list an item twice, a stranger's item
// or a thirteenth, and those are left out.
pub fn Journey.packing_list(self) -> List<Item> { topped_up([], @packed) }

// Adds each of the spares that's yours and isn't there yet, for as long as there's room.
fn topped_up(take list: List<Item>, spares: [Item]) -> List<Item> {
  var fuller = list
  for spare in spares {
    if fuller.size < capacity and spare.owner == :you and not fuller.has(spare) { fuller.push(spare) }
  }

  fuller
}

// Returns false once the game has begun. Until then, whatever a damaged save has too much of is
// forgotten here, or its old moves would resume at check-in.
fn Journey.open_for_packing(edit self) -> Bool {
  if @game() is not none { return false }
  @packed = @packing_list()
  @is_checked_in = false
  @moves.clear()
  true
}

// Puts an item in, or takes it out if it's there. Returns false if there's no room for it.
pub fn Journey.toggle(edit self, thing: Item) -> Bool {
  if not @open_for_packing() { return true }
  if @packed.find(thing) is some(position) {
    _ = @packed.remove(position)
  } else if @packed.size < capacity {
    @packed.push(thing)
  } else {
    return false
  }

  true
}

// Packs from the front of `spares` until the suitcase is full.
pub fn Journey.fill_up(edit self, spares: [Item]) {
  if @open_for_packing() { @packed = topped_up(@packed, spares) }
}

pub fn Journey.check_in(edit self) {
  if @open_for_packing() { @is_checked_in = @packed.size == capacity }
}

// A move that the game doesn't allow is dropped. It may come from a tab that's out of date.
pub fn Journey.play(edit self, move: Move) {
  if @game() is some(game) and game.allows(move) { @moves.push(move) }
}

pub fn Journey.choose_trip(edit self, trip: Trip) {
  if @open_for_packing() { @trip = trip }
}
