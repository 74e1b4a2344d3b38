// All that's saved: the ticket, what was packed, and the moves since. The game is replayed from
// these, so saved text can never put it in a state that the rules couldn't reach.
import json { Json }
import ./rules/game { Game }
import ./rules/item { Item }
import ./rules/moves { Move }
import ./rules/suitcase { capacity }
import ./story/trips { Trip }

pub type Journey {
  pub readonly trip: Trip = :skarvoy,
  packed: List<Item> = [],
  is_checked_in: Bool = false,
  moves: List<Move> = [],
}
  // Once the trip has begun, only a move can change it.
  claim every method except [play] {
    if is_under_way(old self) { identical(self, old self) }
  }
  claim every method except [check_in] { is_under_way(self) == is_under_way(old self) }
  // The page never damages a save itself.
  claim every method { is_sound(self) or not is_sound(old self) }

pub Journey is Json

pub fn Journey.new(trip: Trip = :skarvoy) -> Journey {
  claim result.trip == trip and result.packing_list().is_empty() and not is_under_way(result)
  claim is_sound(result)

  Journey { trip }
}

// Returns none while you're still packing.
pub fn Journey.game(self) -> Game? {
  claim (result is not none) == is_under_way(self)
  claim if result is some(game) {
    trips.set_off(@trip, @packed) is some(start) and game == replayed(start, @moves)
  }

  // Whatever was saved, your suitcase lists what you packed, and has no ban that you didn't set.
  claim if result is some(game) { is_as_you_left_it(game, @packed, @moves) }

  if not @is_checked_in { return none }
  var game = try trips.set_off(@trip, @packed)
  spec start = game
  for at, move in @moves {
    invariant identical(game, replayed(start, @moves[..at]))

    // No move changes what was packed, and a ban only comes from a move.
    invariant is_as_you_left_it(game, @packed, @moves)

    game = after_move(game, move)
  }

  game
}

spec fn is_under_way(journey: Journey) -> Bool {
  journey.is_checked_in and could_be_packed(journey.packed) and journey.packed.size == capacity
}

// It's a week that can be played, or else just a packing list, all of which can be kept.
spec fn is_sound(journey: Journey) -> Bool {
  is_under_way(journey)
    or (could_be_packed(journey.packed) and not journey.is_checked_in and journey.moves.is_empty())
}

// Whether packing would have to forget some of what was saved.
pub fn Journey.is_damaged(self) -> Bool {
  claim result == not is_sound(self)

  @game() is none and (@is_checked_in or not @moves.is_empty() or @packed != @packing_list())
}

// Going from one journey to the other would lose some of a week, finished or not.
pub spec fn loses_a_week(before: Journey, after: Journey) -> Bool {
  before.game() is not none
    and not (after.trip == before.trip
      and after.packed == before.packed
      and after.is_checked_in
      and after.moves.starts_with(before.moves))
}

spec fn could_be_packed(list: [Item]) -> Bool {
  list.size <= capacity
    and list.all_distinct(thing => thing)
    and every thing in list { thing.owner == :you }
}

spec fn is_as_you_left_it(game: Game, packed: [Item], moves: [Move]) -> Bool {
  every slot in 0..capacity {
    game.yours.things[slot].item == packed[slot]
      and (if game.yours.things[slot].is_forbidden {
        any move in moves { move == :forbid(slot) }
      })
  }
}

spec fn replayed(start: Game, moves: [Move]) -> Game {
  latest = moves.last() else return start
  after_move(replayed(start, moves[..moves.size - 1]), latest)
}

// The prover can compare calls of a plain function, which it can't do for an `edit` method.
fn after_move(take before: Game, move: Move) -> Game {
  var game = before
  _ = game.play(move)
  game
}

// What's in the suitcase while you pack. A damaged save may list an item twice, a stranger's item
// or a thirteenth, and those are left out.
pub fn Journey.packing_list(self) -> List<Item> {
  claim could_be_packed(result)
  claim if could_be_packed(@packed) { result == @packed }
  claim every thing in result { @packed.has(thing) }
  claim every thing in @packed {
    result.has(thing) or thing.owner != :you or result.size == capacity
  }

  topped_up([], @packed)
}

// Adds each of the spares that's yours and isn't there yet, for as long as there's room.
fn topped_up(take list: List<Item>, spares: [Item]) -> List<Item> {
  proved require could_be_packed(list)
  claim could_be_packed(result) and result.starts_with(list)
  claim every spare in spares {
    result.has(spare) or spare.owner != :you or result.size == capacity
  }

  var fuller = list
  for spare in spares {
    if fuller.size < capacity and spare.owner == :you and not fuller.has(spare) {
      fuller.push(spare)
    }
  }

  fuller
}

// Returns false once the game has begun. Until then, whatever a damaged save has too much of is
// forgotten here, or its old moves would resume at check-in.
fn Journey.open_for_packing(edit self) -> Bool {
  if @game() is not none { return false }
  @packed = @packing_list()
  @is_checked_in = false
  @moves.clear()
  true
}

// Puts an item in, or takes it out if it's there. Returns false if it can't go in.
pub fn Journey.toggle(edit self, thing: Item) -> Bool {
  spec before = old @packing_list()
  spec fits = thing.owner == :you and before.size < capacity
  claim if not is_under_way(old self) {
    result == (before.has(thing) or fits)
      and @packing_list().has(thing) == (fits and not before.has(thing))
      and every other: Item {
        other == thing or @packing_list().has(other) == before.has(other)
      }
  }

  if not @open_for_packing() { return true }
  if @packed.find(thing) is some(position) {
    _ = @packed.remove(position)
  } else if @packed.size < capacity and thing.owner == :you {
    @packed.push(thing)
  } else {
    return false
  }

  true
}

// Packs from the front of `spares` until the suitcase is full.
pub fn Journey.fill_up(edit self, spares: [Item]) {
  claim @packing_list().starts_with(old @packing_list())
  claim every spare in spares {
    @packing_list().has(spare) or spare.owner != :you or @packing_list().size == capacity
  }

  if @open_for_packing() { @packed = topped_up(@packed, spares) }
}

pub fn Journey.check_in(edit self) {
  // Whatever was saved, a suitcase that shows as full starts the trip afresh.
  claim is_under_way(self) == (old @packing_list().size == capacity)
  claim if not is_under_way(old self) {
    @packed == old @packing_list() and @trip == old @trip and @moves.is_empty()
  }

  if @open_for_packing() { @is_checked_in = @packed.size == capacity }
}

// A move that the game doesn't allow is dropped.
pub fn Journey.play(edit self, move: Move) {
  // A move is saved just when it's allowed, so a reload neither loses one nor adds one.
  spec is_allowed = old @game() is some(game) and game.allows(move)
  claim @moves == (if is_allowed { old @moves + [move] } else { old @moves })
  claim identical(self, Journey { ..old self, moves: @moves })

  if @game() is some(game) and game.allows(move) { @moves.push(move) }
}

pub fn Journey.choose_trip(edit self, trip: Trip) {
  claim is_under_way(old self) or @trip == trip
  claim @packing_list() == old @packing_list()

  if @open_for_packing() { @trip = trip }
}
