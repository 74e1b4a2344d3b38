// Plain occasions and a packing list for the tests of the rules.
import ./item { Item, Need }
import ./occasion { Bar, Day, Harm, Mishap, Occasion }

pub fn calling_for(need: Need, bar: Bar = 4, harm: Harm? = none, day: Day = :monday) -> Occasion {
  Occasion {
    day,
    title: "An occasion",
    need,
    bar,
    mishap: harm.map(it => Mishap { harm: it, story: "Something happened." }),
    place: :parlor,
    setup: "It begins.",
    triumph: "It went well.",
    scrape: "It went.",
    disaster: "It went badly.",
  }
}

// Nothing here is better than 4 as string, and the jumper, scarf, brogues and floss all tie.
pub const dozen: List<Item> = [
  :overcoat, :suit, :jumper, :scarf, :tie, :brogues, :watch, :whisky, :floss, :bear, :novel, :socks,
]
