// Helpers that play a journey to any moment of any trip, so that a test can start there.
import ../journey { Journey }
import ../rules/belonging { Belonging }
import ../rules/game { Game, Phase }
import ../rules/item { Item }
import ../rules/moves { Move }
import ../rules/occasion { Day, Occasion }
import ../rules/samples { plain_move }
import ../rules/suitcase { capacity }
import ../story/trips { Trip }

pub const packing_list: List<Item> = [
  :overcoat, :suit, :jumper, :scarf, :tie, :watch, :whisky, :bear, :kite, :floss, :novel, :ukulele,
]

// Sunday night, at the hotel.
pub fn arrival(trip: Trip, packed: [Item] = packing_list) -> Journey {
  var week = Journey(trip: trip)
  week.fill_up(packed)
  week.check_in()
  play(edit week, :take_last_bag)
  week
}

pub fn departure(trip: Trip, packed: [Item] = packing_list) -> Journey {
  var week = arrival(trip, packed: packed)
  play(edit week, :begin_week)
  week
}

pub fn game_of(week: Journey) -> Game { week.game() else panic("the week can't be played") }

pub fn play(edit week: Journey, move: Move) {
  expect game_of(week).allows(move)
  week.play(move)
}

// Makes plain moves until somebody faces the occasion with this title.
pub fn play_until(edit week: Journey, title: Str) {
  loop {
    game = game_of(week)
    if game.allows(:go_without) and game.your_occasion().title == title { return }
    if game.phase == :their_turn and game.their_occasion().title == title { return }
    play(edit week, plain_move(game))
  }
}

pub fn play_to(edit week: Journey, phase: Phase) {
  while game_of(week).phase != phase { play(edit week, plain_move(game_of(week))) }
}

pub fn play_to_the_end(edit week: Journey) { play_to(edit week, :ending) }

// Plays on to an occasion, and takes one of their things to it without asking.
pub fn help_yourself(edit week: Journey, title: Str, thing: Item) {
  play_until(edit week, title)
  play(edit week, :improvise(game_of(week).theirs.slot_of(thing) else panic("it isn't theirs")))
}

pub fn give(edit week: Journey, present: Item, wronged: Item) {
  game = game_of(week)
  yours = game.yours.slot_of(present) else panic("it wasn't packed")
  theirs = game.theirs.slot_of(wronged) else panic("it isn't theirs")
  play(edit week, :make_amends(yours, theirs))
}

// Plain moves, up to the occasion with this title.
pub fn facing(trip: Trip, title: Str) -> Journey {
  var week = departure(trip)
  play_until(edit week, title)
  week
}

// You keep the bear back from Dev.
pub fn without_the_bear() -> Journey {
  var week = arrival(:santa_ilda)
  play(edit week, :forbid(game_of(week).yours.slot_of(:bear) else panic("the bear is packed")))
  week
}

// The exchange, after you gave Dev's ring to the mayor and owned up.
pub fn with_the_ring_gone() -> Journey {
  var week = without_the_bear()
  help_yourself(edit week, "The mayor’s birthday", :ring)
  play_to(edit week, :exchange)
  week
}

// The exchange, after you gave away the ring against a no and the pickle unasked, and kept quiet.
pub fn with_two_secrets() -> Journey {
  var week = without_the_bear()
  ring = game_of(week).theirs.slot_of(:ring) else panic("Dev has a ring")
  play_until(edit week, "The mayor’s birthday")
  for move in [Move.ask_permission(ring), :improvise(ring), :keep_quiet] { play(edit week, move) }
  help_yourself(edit week, "The schoolchildren", :pickle)
  play(edit week, :keep_quiet)
  play_to(edit week, :exchange)
  week
}

// The exchange, with a stain on Bea's notebook and her framed moth given away.
pub fn with_two_of_beas() -> Journey {
  var week = departure(:st_orran)
  help_yourself(edit week, "The mail boat", :waders)
  help_yourself(edit week, "The Commissioners", :notebook)
  help_yourself(edit week, "The old keeper", :specimen)
  play_to(edit week, :exchange)
  week
}

// The exchange, with the same two grievances. Bea only got the watch on Friday, and spilled cocoa
// on it.
pub fn with_a_stained_watch() -> Journey {
  var week = departure(:st_orran)
  watch = game_of(week).yours.slot_of(:watch) else panic("the watch is packed")
  play(edit week, :forbid(watch))
  help_yourself(edit week, "The Commissioners", :notebook)
  help_yourself(edit week, "The old keeper", :specimen)
  play_until(edit week, "The funding committee")
  for move in [Move.allow(watch), :lend(watch), :forbid(watch)] { play(edit week, move) }
  play_to(edit week, :exchange)
  week
}

// The first turn of this kind. You take whatever is best on Monday, so that there's something to
// mend and to own up to.
pub fn first_turn(trip: Trip, phase: Phase) -> Journey {
  var week = Journey(trip: trip)
  week.fill_up(packing_list)
  week.check_in()
  loop {
    game = game_of(week)
    if game.phase == phase { return week }
    best = game.theirs.best_for(game.your_occasion().need)
    if game.phase == :your_turn and game.weekday == 0 and best is some(slot) {
      play(edit week, :improvise(slot))
    } else {
      play(edit week, plain_move(game))
    }
  }
}

// Friday, with Monday's oil stain and Thursday's tear on the waders.
pub fn with_marked_waders() -> Journey {
  var week = departure(:st_orran)
  waders = game_of(week).theirs.slot_of(:waders) else panic("Bea has waders")
  play(edit week, :improvise(waders))
  play_until(edit week, "The foghorn")
  play(edit week, :improvise(waders))
  play_until(edit week, "A sheep on a ledge")
  week
}

// The first thing in each suitcase goes to every occasion that it would come back from, until this
// day. Yours is forbidden overnight, so that the stranger can't mend it.
pub fn hard_week(trip: Trip, day: Day) -> Journey {
  var week = departure(trip)
  for slot in 0..capacity { play(edit week, :forbid(slot)) }
  loop {
    game = game_of(week)
    if game.allows(:go_without) and game.your_occasion().day == day { return week }
    if game.phase == :your_turn and would_come_back(game.theirs.things[0], game.your_occasion()) {
      play(edit week, :improvise(0))
    } else if game.phase == :their_turn
        and would_come_back(game.yours.things[0], game.their_occasion()) {
      for move in [Move.allow(0), :lend(0), :forbid(0)] { play(edit week, move) }
    } else {
      play(edit week, plain_move(game))
    }
  }
}

fn would_come_back(thing: Belonging, occasion: Occasion) -> Bool {
  thing.rating(occasion.need) > 0 and thing.item.fate(occasion.need) == :worn
}
