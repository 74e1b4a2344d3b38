import test_tabs { BrowserTab, css }
import ./sample_weeks { departure, facing, play_to, play_until }
import ./traveling { open_at, pick, reply, saved_in, show }

with test_tabs

fn ask_for(tab: BrowserTab, item: Str) -> List<Text> {
  pick(tab, item)
  tab.click("Ask to use it")
  tab.texts(css(".tag .answer"))
}

// Plays on to a later occasion, reloads the page there and opens an item's tag.
fn move_on(tab: BrowserTab, title: Str, item: Str) {
  var week = saved_in(tab) else panic("the week was saved")
  play_until(edit week, title)
  show(tab, week)
  pick(tab, item)
}

fn cost_of_owning_up(tab: BrowserTab, button: Str) -> Int {
  before = tab.count(css(".hearts .full"))
  tab.click(button)
  reply(tab, "Own up")
  before - tab.count(css(".hearts .full"))
}

fn saturday_with_the_ring_refused() -> BrowserTab {
  tab = open_at(facing(:santa_ilda, "The mayor’s birthday"))
  expect ask_for(tab, "ring") == ["Dev says no, and always will."]
  move_on(tab, "The schoolchildren", "ring")
  tab
}

test "Wednesday's no to giving away the ring still stands on Saturday" {
  tab = saturday_with_the_ring_refused()
  expect tab.texts(css(".tag .answer")) == ["Dev says no, and always will."]
  expect cost_of_owning_up(tab, "Use it anyway") == 2
}

test "hiding that you went against an old no costs four at the exchange" {
  tab = saturday_with_the_ring_refused()
  tab.click("Use it anyway")
  reply(tab, "Keep quiet")
  var week = try saved_in(tab)
  play_to(edit week, :exchange)
  show(tab, week)
  expect tab.is_visible("The truth comes out about Saturday and the ring in a box. (−4)")
}

test "a no to a loan of the cape covers giving it away, and wearing it another day" {
  tab = open_at(departure(:skarvoy))
  expect ask_for(tab, "cape") == ["Ottoline says no. A yes would take 5 goodwill."]
  (title, needed) = each(("The groom’s grandmother", 8), ("Dinner with the bishop", 5))
  move_on(tab, title, "cape")
  expect tab.texts(css(".tag .answer"))
    == ["Ottoline said no, and that still stands. A yes would take {needed} goodwill."]
  expect cost_of_owning_up(tab, "Use it anyway") == 2
}

test "a later yes takes one question and lifts the no, but gives leave for just that day" {
  tab = open_at(departure(:skarvoy))
  _ = ask_for(tab, "cape")
  expect tab.is_disabled("Ask to use it")
  move_on(tab, "Dinner with the bishop", "cape")
  expect ask_for(tab, "cape") == ["Ottoline says yes, for today."]
  expect tab.is_visible("Use it") and tab.is_visible("1 question left today")
  move_on(tab, "The northern lights", "cape")
  expect cost_of_owning_up(tab, "Use it without asking") == 1
}

test "a no to giving away the tiara doesn't cover a loan" {
  tab = open_at(facing(:skarvoy, "The groom’s grandmother"))
  expect ask_for(tab, "tiara") == ["Ottoline says no, and always will."]
  move_on(tab, "Dinner with the bishop", "tiara")
  expect tab.count(css(".tag .answer")) == 0
  expect cost_of_owning_up(tab, "Use it without asking") == 1
}
