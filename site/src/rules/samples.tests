// Plain occasions, a packing list and plain moves, for any test to use.
import ./game { Game }
import ./item { Item, Need }
import ./moves { Move }
import ./occasion { Bar, Day, Harm, Mishap, Occasion }

pub fn calling_for(need: Need, bar: Bar = 4, harm: Harm? = none, day: Day = :monday) -> Occasion {
  Occasion {
    day,
    title: "An occasion",
    need,
    bar,
    mishap: harm.map(it => Mishap { harm: it, story: "Something happened." }),
    place: :parlor,
    setup: "It begins.",
    triumph: "It went well.",
    scrape: "It went.",
    disaster: "It went badly.",
  }
}

// Nothing here is better than 4 as string, and the jumper, scarf, brogues and floss all tie.
pub const dozen: List<Item> = [
  :overcoat, :suit, :jumper, :scarf, :tie, :brogues, :watch, :whisky, :floss, :bear, :novel, :socks,
]

pub fn play_all(edit game: Game, moves: [Move]) {
  for move in moves { expect game.play(move) }
}

// You go empty-handed, and say yes to whatever the stranger asks for.
pub fn plain_move(game: Game) -> Move {
  match game.phase {
    :carousel => :take_last_bag
    :ground_rules => :begin_week
    :your_turn | :big_day => :go_without
    :your_outcome => :tell_all
    :their_turn => if game.wanted() is some(slot) { :lend(slot) } else { :wish_luck }
    :their_outcome => :say_goodnight
    :exchange | :ending => :part_ways
  }
}
