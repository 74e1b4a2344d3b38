import test_tabs { BrowserTab, css }
import ./sample_weeks { departure, facing, play_to }
import ./traveling { open_at, pick, reply, saved_in, show, skip_to }

with test_tabs

fn ask_for(tab: BrowserTab, item: Str) -> List<Text> {
  pick(tab, item)
  tab.click("Ask to use it")
  tab.texts(css(".tag .answer"))
}

fn cost_of_owning_up(tab: BrowserTab, button: Str) -> Int {
  before = tab.count(css(".hearts .full"))
  tab.click(button)
  reply(tab, "Own up")
  before - tab.count(css(".hearts .full"))
}

fn saturday_with_the_ring_refused() -> BrowserTab {
  tab = open_at(facing(:santa_ilda, "The mayor’s birthday"))
  expect ask_for(tab, "ring") == ["Dev says no, and always will."]
  skip_to(tab, "The schoolchildren")
  pick(tab, "ring")
  tab
}

test "Wednesday's no to giving away the ring still stands on Saturday" {
  tab = saturday_with_the_ring_refused()
  expect tab.texts(css(".tag .answer")) == ["Dev says no, and always will."]
  expect cost_of_owning_up(tab, "Use it anyway") == 2
}

test "hiding that you went against an old no costs four at the exchange" {
  tab = saturday_with_the_ring_refused()
  tab.click("Use it anyway")
  reply(tab, "Keep quiet")
  var week = try saved_in(tab)
  play_to(edit week, :exchange)
  show(tab, week)
  expect tab.is_visible("The truth comes out about Saturday and the ring in a box. (−4)")
}

test "a no to a loan of the cape covers giving it away, and wearing it another day" {
  tab = open_at(departure(:skarvoy))
  expect ask_for(tab, "cape") == ["Ottoline says no. A yes would take 5 goodwill."]
  (title, needed) = each(("The groom’s grandmother", 8), ("Dinner with the bishop", 5))
  skip_to(tab, title)
  pick(tab, "cape")
  expect tab.texts(css(".tag .answer"))
    == ["Ottoline said no, and that still stands. A yes would take {needed} goodwill."]
  expect cost_of_owning_up(tab, "Use it anyway") == 2
}

test "a later yes takes one question and lifts the no, but gives leave for just that day" {
  tab = open_at(departure(:skarvoy))
  _ = ask_for(tab, "cape")
  expect tab.is_disabled("Ask to use it")
  skip_to(tab, "Dinner with the bishop")
  expect ask_for(tab, "cape") == ["Ottoline says yes, for today."]
  expect tab.is_visible("Use it") and tab.is_visible("1 question left today")
  skip_to(tab, "The northern lights")
  pick(tab, "cape")
  expect cost_of_owning_up(tab, "Use it without asking") == 1
}

test "a no to giving away the tiara doesn't cover a loan" {
  tab = open_at(facing(:skarvoy, "The groom’s grandmother"))
  expect ask_for(tab, "tiara") == ["Ottoline says no, and always will."]
  skip_to(tab, "Dinner with the bishop")
  pick(tab, "tiara")
  expect tab.count(css(".tag .answer")) == 0
  expect cost_of_owning_up(tab, "Use it without asking") == 1
}
