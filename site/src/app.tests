import test_tabs { BrowserTab, css, open_tab, wait }
import ./screens/traveling { arrive_in, monday_in, pick, reply }

with test_tabs

fn fits(tab: BrowserTab) -> Bool { not tab.overflows_horizontally(css("html")) }

test "on a phone nothing spills sideways, and each new scene is brought into view" {
  set_time_limit(120s)
  packing = open_tab("/", browser: "another")
  packing.resize(360, 700)
  expect fits(packing)

  tab = monday_in("Santa Ilda")
  tab.resize(360, 700)
  pick(tab, "tailcoat")
  expect fits(tab)
  tab.click("Use it without asking")
  wait(1s)
  expect tab.is_focused(css("#stage")) and tab.bounding_box(css("#stage")).y >= 0.0
  reply(tab, "Own up")
  reply(tab, "Yes, take it")
  wait(10s)
  expect fits(tab)
}

test "clicking about at random never breaks the page" {
  set_time_limit(120s)
  tab = arrive_in("St Orran")
  expect tab.run_random_steps(60) succeeds
}
