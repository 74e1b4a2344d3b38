import json
import test_tabs { BrowserTab, css, open_blank_tab, open_tab, wait }
import ./rules/item { Item }
import ./rules/samples { dozen }
import ./screens/traveling { arrive_in, monday_in, pick, reply }

with test_tabs

fn fits(tab: BrowserTab) -> Bool { not tab.overflows_horizontally(css("html")) }

test "on a phone nothing spills sideways, and each new scene is brought into view" {
  set_time_limit(120s)
  packing = open_tab("/", browser: "another")
  packing.resize(360, 700)
  expect fits(packing)

  tab = monday_in("Santa Ilda")
  tab.resize(360, 700)
  pick(tab, "tailcoat")
  expect fits(tab)
  tab.click("Use it without asking")
  wait(1s)
  expect tab.is_focused(css("#stage")) and tab.bounding_box(css("#stage")).y >= 0.0
  reply(tab, "Own up")
  reply(tab, "Yes, take it")
  wait(10s)
  expect fits(tab)
}

test "a save that has been tampered with can't break a ban" {
  tab = open_blank_tab()
  packed =
    `["suit","tie","kite","bear","floss","novel","socks","scarf","dress","watch","whisky","pearls"]`
  moves = `["take_last_bag",{"forbid":0},"begin_week","go_without","tell_all",{"lend":0}]`
  tab.store(:local, "suitcase", "\{\"packed\":{packed},\"is_checked_in\":true,\"moves\":{moves}}")
  tab.visit("/")
  expect tab.texts(css(".request strong")) == ["Ottoline wants your wind-up watch."]
  expect tab.count(css(".pocket .stamp")) == 0
}

test "a save that can't be played goes back to packing" {
  tab = open_blank_tab()
  tab.store(
    :local,
    "suitcase",
    `{"packed":["suit"],"is_checked_in":true,"moves":["take_last_bag"]}`,
  )
  tab.visit("/")
  tab.click("Throw in the rest")
  expect tab.is_visible("12 of 12")
  tab.click("Check it in")
  expect tab.is_visible("Take the last suitcase")
}

// Each list is left with the suit and the kite, in that order.
test "a saved list with a twin or a stranger's item can still be filled up and checked in" {
  packed =
    each(`["suit","suit","kite"]`, `["suit","tiara","kite"]`, `["cape","suit","kite","suit"]`)
  tab = open_blank_tab()
  tab.store(:local, "suitcase", "\{\"packed\":{packed}}")
  tab.visit("/")
  tab.click("Throw in the rest")
  expect tab.is_visible("12 of 12")
  tab.click("Check it in")
  tab.click("Take the last suitcase")
  tab.click("Your suitcase")
  expect tab.texts(css(".pocket .noun"))[..2] == ["Good suit", "Kite"]
}

test "a saved list of thirteen shows the first twelve, and checks in" {
  tab = open_blank_tab()
  tab.store(:local, "suitcase", "\{\"packed\":{json.encode(dozen + [Item.kite])}}")
  tab.visit("/")
  expect tab.is_visible("12 of 12") and tab.count(css(".case [data-item=kite]")) == 0
  tab.click("Check it in")
  expect tab.is_visible("Take the last suitcase")
}

test "moves that were saved before checking in aren't played" {
  tab = open_blank_tab()
  moves = `["take_last_bag",{"forbid":0}]`
  tab.store(:local, "suitcase", "\{\"packed\":{json.encode(dozen)},\"moves\":{moves}}")
  tab.visit("/")
  tab.click("Check it in")
  expect tab.is_visible("Take the last suitcase")
}

test "clicking about at random never breaks the page" {
  set_time_limit(120s)
  tab = arrive_in("St Orran")
  expect tab.run_random_steps(60) succeeds
}
