import json
import test_tabs { BrowserTab, css, open_tab }
import ../journey { Journey }
import ./saves { departure, facing, game_of, open_at, play, play_to_the_end, play_until }

with test_tabs

// A tab that's frozen, or in the back/forward cache, doesn't hear of what another one saves.
fn save_elsewhere(tab: BrowserTab, week: Journey) {
  tab.store(:local, "suitcase", json.encode(week), is_heard: false)
}

fn saved_in(tab: BrowserTab) -> Journey? {
  json.try_decode<Journey>(try tab.stored(:local, "suitcase"))
}

test "a yes to starting over doesn't throw away a week that was begun after the question" {
  tab = open_at(departure(:skarvoy))
  tab.click("Start over")
  other = open_tab("/")
  other.click("Start over")
  other.click("Unpack everything")
  other.click("Throw in the rest")
  other.click("Check it in")
  other.click("Take the last suitcase")
  tab.click("Unpack everything")
  expect other.is_visible("This is not your suitcase.")
}

test "an old ending doesn't throw away the week that's now under way" {
  var finished = departure(:skarvoy)
  play_to_the_end(edit finished)
  tab = open_at(finished)
  week = facing(:santa_ilda, "The bell rope")
  save_elsewhere(tab, week)
  tab.click("Lose another suitcase")
  expect saved_in(tab) == week and tab.texts(css(".stage h2")) == ["The bell rope"]
}

test "a yes to Monday's loan of the watch doesn't give it away on Wednesday" {
  var week = facing(:skarvoy, "Meeting the press")
  suit = try game_of(week).yours.slot_of(:suit)
  play(edit week, :forbid(suit))
  tab = open_at(week)
  expect tab.has_text(css(".request"), "wind-up watch. 5 against 4: a triumph. It would come back")

  play(edit week, :allow(suit))
  play_until(edit week, "The conductor")
  save_elsewhere(tab, week)
  tab.click("Yes, take it")
  expect saved_in(tab) == week
  expect tab.has_text(css(".request"), "wind-up watch. 5 against 4: a triumph. It would be gone")
}
