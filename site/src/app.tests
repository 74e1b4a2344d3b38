import test_tabs { BrowserTab, css, open_tab, wait }
import ./screens/sample_weeks { packing_list }
import ./screens/traveling { arrive_in, monday_in, pick, reply, request }

with test_tabs

test "the first day in README.md goes as it's shown there" {
  tab = open_tab("/")
  tab.click("Fly to Skarvøy")
  for thing in packing_list { tab.click(css(".shelved[data-item={thing.name}]")) }
  for press in ["Check it in", "Take the last suitcase", "Start the week"] { tab.click(press) }
  expect tab.is_visible("The open ferry") and tab.texts(css(".stage .score")) == ["Warmth 4"]

  pick(tab, "kaftan")
  expect tab.has_text(css(".forecast"), "3 against 4: enough to scrape by.")
  tab.click("Ask its story")
  expect tab.has_text(css(".forecast"), "4 against 4: a triumph.")
  for press in ["Ask to use it", "Use it"] { tab.click(press) }
  expect tab.is_visible("A triumph") and tab.has_text(css(".aftermath"), "a tear on the kaftan")

  reply(tab, "Tell Ottoline how it went")
  expect request(tab).starts_with("Ottoline wants your good suit.")
  expect tab.texts(css(".stage .score")) == ["Dignity 4"]
  reply(tab, "No, not that")
  expect request(tab).starts_with("Ottoline wants your wind-up watch.")
  expect tab.is_visible("Goodwill 4")
  reply(tab, "Yes, take it")
  expect tab.is_visible("A triumph") and tab.is_visible("Goodwill 6")
  reply(tab, "Say goodnight")
  expect tab.texts(css(".when")) == ["Tuesday"]
}

fn fits(tab: BrowserTab) -> Bool { not tab.overflows_horizontally(css("html")) }

test "on a phone nothing spills sideways, and each new scene is brought into view" {
  set_time_limit(120s)
  packing = open_tab("/", browser: "another")
  packing.resize(360, 700)
  expect fits(packing)

  tab = monday_in("Santa Ilda")
  tab.resize(360, 700)
  pick(tab, "tailcoat")
  expect fits(tab)
  tab.click("Use it without asking")
  wait(1s)
  expect tab.is_focused(css("#stage")) and tab.bounding_box(css("#stage")).y >= 0.0
  reply(tab, "Own up")
  reply(tab, "Yes, take it")
  wait(10s)
  expect fits(tab)
}

test "clicking about at random never breaks the page" {
  set_time_limit(120s)
  tab = arrive_in("St Orran")
  expect tab.run_random_steps(60) succeeds
}
