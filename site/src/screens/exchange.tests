import random
import test_tabs { BrowserTab, css }
import ../journey { Journey }
import ../rules/game { Phase }
import ../rules/item { Item }
import ../rules/moves { Move }
import ../rules/samples { plain_move }
import ../rules/suitcase { capacity }
import ../story/provenance { provenance }
import ../story/trips { Trip }
import ./sample_weeks { departure, game_of, play, play_to }
import ./traveling { open_at, whole_week }

with test_tabs

// Worked out by hand, Ottoline takes:
//
//   Monday     dignity 4   watch 5      a triumph, and it's dear
//   Tuesday    warmth 4    overcoat 5   a triumph, and an oil stain
//   Wednesday  gift 4      whisky 5     a triumph, and she scrubs the overcoat
//   Thursday   string 4    brogues 4    a triumph, and a dent
//   Friday     warmth 5    overcoat 5   a triumph, and a mud stain
//   Saturday   gift 5      bear 5       a triumph, it's dear, and she scrubs the overcoat again
//   Sunday     dignity 5   tie 4        a scrape, and a wine stain. It was packed before the watch
//
// Goodwill is at its limit of 10 by Saturday. Two secrets then cost 3 each, and a repair earns 1.
// Friday's stain on the cape had no yes and is still open, which costs 1.
test "at the exchange, everything is accounted for and has its story" {
  set_time_limit(120s)
  tab = whole_week()
  expect tab.texts(css(".stage .words > p"))[1..] == [
    "The truth comes out about Monday and the fur cape. (−3)",
    "The truth comes out about Sunday and the tiara. (−3)",
    "Ottoline runs a thumb over your mending. (+1)",
    "Ottoline has something to say about the fur cape. (−1)",
    "There’s some wincing and some laughing, and you shake hands.",
    "Goodwill 4",
  ]

  expect tab.texts(css(".tally b")) == ["6", "4", "0", "2", "6", "4", "1", "1"]
  expect tab.texts(css(".tag h3")) == [
    "Wool overcoat", "Silk tie", "Brogues", "Wind-up watch", "Whisky", "One-eyed bear",
    "Fur cape", "Horned helmet", "Tiara", "Corset", "Plaited wig", "Signed photo",
  ]
  expect tab.count(css(".untouched li")) == 12
    and tab.count(css(".untouched [data-item=suit]")) == 1

  expect tab.texts(css("[data-tag=overcoat] strong")) == [
    "Worn by Ottoline on Tuesday.", "The oil stain.", "Mended on Wednesday.",
    "Worn by Ottoline on Friday.", "The mud stain.", "Mended on Saturday.",
  ]
  expect tab.count(css("[data-tag=overcoat] .stain.mended")) == 2
  expect tab.texts(css("[data-tag=cape] strong")) == [
    "Worn by you on Monday.",
    "The tear.",
    "Mended on Tuesday.",
    "Worn by you on Friday.",
    "The cocoa stain.",
  ]
  expect tab.count(css("[data-tag=cape] .mark")) == 2
    and tab.count(css("[data-tag=cape] .mended")) == 1
  expect tab.texts(css("[data-tag=bear] li")) == [
    "Given away by Ottoline on Saturday. The understudy. Straightened the bear’s ear, and handed him over. A triumph.",
  ]
}

test "a story gets a tag even if its item was never used" {
  var week = departure(:santa_ilda)
  suit = try game_of(week).yours.slot_of(:suit)
  hat = try game_of(week).theirs.slot_of(:top_hat)
  for move in [
    Move.ask_about(hat),
    :go_without,
    :tell_all,
    :explain(suit, "It was my father's"),
    :forbid(suit),
  ] {
    play(edit week, move)
  }

  tab = open_at_the_tags(edit week, each(Phase.exchange, :ending))
  expect tab.texts(css("[data-tag=suit] blockquote")) == ["It was my father's"]
  expect tab.texts(css("[data-tag=top_hat] blockquote")) == [provenance(:top_hat)]
  expect tab.texts(css(":is([data-tag=suit], [data-tag=top_hat]) .stamp")) == ["Packed", "Packed"]
  expect tab.count(css(".untouched :is([data-item=suit], [data-item=top_hat])")) == 0
  expect tab.texts(css(".tally b"))[4..] == ["12", "0", "0", "0"]
}

fn open_at_the_tags(edit week: Journey, phase: Phase) -> BrowserTab {
  play_to(edit week, phase)
  tab = open_at(week)
  if phase == :ending { tab.click("The luggage tags") }
  tab
}

// Stories are asked for and told at random, and about half of yours are then kept back.
test "whatever was told in a week, each story is on its tag, and each item is listed once" {
  set_time_limit(120s)
  seed = each(0..6)
  var dice = random.new(seed)
  var week = departure(Trip.all[seed % Trip.all.size])
  var stories = Map<Item, Text>()
  while game_of(week).phase != :exchange {
    game = game_of(week)
    slot = dice.below(capacity)
    if game.allows(:ask_about(slot)) {
      stories[game.theirs.things[slot].item] = provenance(game.theirs.things[slot].item)
      play(edit week, :ask_about(slot))
    } else if game.allows(:improvise(slot)) {
      play(edit week, :improvise(slot))
    } else if game.wanted() is some(wanted) and game.allows(:explain(wanted, "Story {wanted}")) {
      stories[game.yours.things[wanted].item] = "Story {wanted}"
      play(edit week, :explain(wanted, "Story {wanted}"))
      if dice.below(2) == 0 { play(edit week, :forbid(wanted)) }
    } else {
      play(edit week, plain_move(game))
    }
  }

  tab = open_at_the_tags(edit week, if seed % 2 == 0 { :exchange } else { :ending })
  bags = [game_of(week).yours, game_of(week).theirs]
  for thing in bags.flat_map(bag => bag.things) {
    name = thing.item.name
    expect tab.texts(css("[data-tag={name}] blockquote")).first() == stories.get(thing.item)
    expect tab.count(css(".account [data-item={name}]")) == 1
    expect (tab.count(css(".untouched [data-item={name}]")) == 1)
      == (thing.outings.is_empty() and not stories.has(thing.item))
  }

  expect tab.texts(css(".tally:has(.status-packed) b"))
    == bags.map(bag => "{bag.things.count(thing => thing.outings.is_empty())}")
}
