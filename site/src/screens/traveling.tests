// The steps and readings that the page tests share.
import json
import test_tabs { BrowserTab, css, open_blank_tab, open_tab, wait }
import ../journey { Journey }
import ../rules/samples { dozen }
import ./sample_weeks { play_until }

// Loads the page afresh with this text as its save, so every message is already on the phone.
pub fn load(tab: BrowserTab, saved: Str?) {
  tab.store(:local, "suitcase", saved, is_heard: false)
  tab.visit("/")
}

pub fn show(tab: BrowserTab, week: Journey) { load(tab, json.encode(week)) }

pub fn open_saved(saved: Str, browser: Str = "tab") -> BrowserTab {
  tab = open_blank_tab(browser: browser)
  load(tab, saved)
  tab
}

pub fn open_at(week: Journey) -> BrowserTab { open_saved(json.encode(week)) }

// The window has its size before the page loads. With no week, it's a first visit.
pub fn open_window(
  width: Int,
  height: Int,
  week: Journey? = none,
  has_touch_screen: Bool = false,
) -> BrowserTab {
  tab = open_blank_tab()
  if has_touch_screen { tab.add_touch_screen() }
  tab.resize(width, height)
  if week is some(saved) { show(tab, saved) } else { load(tab, none) }
  tab
}

pub fn saved_in(tab: BrowserTab) -> Journey? {
  json.try_decode<Journey>(try tab.stored(:local, "suitcase"))
}

// A tab that's frozen, or in the back/forward cache, doesn't hear of what another one saves.
pub fn save_elsewhere(tab: BrowserTab, week: Journey) {
  tab.store(:local, "suitcase", json.encode(week), is_heard: false)
}

// Makes plain moves from the tab's save, and loads the page at the occasion with this title.
pub fn skip_to(tab: BrowserTab, title: Str) {
  var week = saved_in(tab) else panic("the week was saved")
  play_until(edit week, title)
  show(tab, week)
}

// Packs the sample dozen, and takes the wrong suitcase.
pub fn arrive_in(town: Str) -> BrowserTab {
  tab = open_tab("/")
  tab.click("Fly to {town}")
  for thing in dozen { tab.click(css(".shelved[data-item={thing.name}]")) }
  tab.click("Check it in")
  tab.click("Take the last suitcase")
  tab
}

pub fn monday_in(town: Str) -> BrowserTab {
  tab = arrive_in(town)
  tab.click("Start the week")
  tab
}

pub fn pick(tab: BrowserTab, name: Str) { tab.click(css("[data-pocket={name}]")) }

// Presses a button on a thing's tag, and waits for whatever the stranger has to say.
pub fn press_on_tag(tab: BrowserTab, name: Str, button: Str) {
  pick(tab, name)
  tab.click(button)
  wait(10s)
}

// Loads the page afresh, and opens the first item's tag if there's a suitcase to pick from.
pub fn show_with_a_tag(tab: BrowserTab, week: Journey) {
  show(tab, week)
  first = css("[data-pocket]:first-child")
  if tab.count(first) == 1 { tab.click(first) }
}

// A target for each button that can be pressed. The first of a row of items stands for them all.
pub fn buttons(tab: BrowserTab) -> List<Text> {
  labels = tab.texts(css("button:enabled:not(.pocket, .shelved)"))
  items = [css(".pocket:first-child"), css(".shelved:first-child")]
  labels.map(label => css("button", text: label)) + items.filter(item => tab.count(item) == 1)
}

// The number beside each item that's still in the open suitcase.
pub fn ratings(tab: BrowserTab) -> Text {
  tab.texts(css(".pocket .score")).map(score => score[score.size - 1..].utf8_lossy()).join(" ")
}

// The stamp on a thing in the open suitcase. One that's still packed has none.
pub fn stamps(tab: BrowserTab, name: Str) -> List<Text> {
  tab.texts(css("[data-pocket={name}] .stamp"))
}

pub fn goodwill(tab: BrowserTab) -> List<Text> { tab.texts(css(".stage .hearts small")) }

// All that the stage says of the stranger's request.
pub fn request(tab: BrowserTab) -> Text {
  [said] = tab.texts(css(".request")) else panic("the stage should have just one request")
  said
}

// Waits for the stranger to finish typing, and then answers.
pub fn reply(tab: BrowserTab, label: Str) {
  wait(10s)
  tab.click(label)
}

pub fn latest_message(tab: BrowserTab) -> Text {
  wait(10s)
  tab.texts(css(".bubble p")).last() else ""
}

// Plays one day. You use an item without asking, and say yes to whatever the stranger wants.
pub fn live_a_day(tab: BrowserTab, item: Str, report: Str) {
  pick(tab, item)
  tab.click("Use it without asking")
  reply(tab, report)
  reply(tab, "Yes, take it")
  wait(10s)
  tab.click(css(".replies .primary"))
}

// The week that the tests of the exchange and the ending look back on. The suit is kept safe.
pub fn whole_week() -> BrowserTab {
  tab = arrive_in("Skarvøy")
  tab.click("Your suitcase")
  pick(tab, "suit")
  tab.click("Forbid it")
  tab.click("Start the week")
  live_a_day(tab, "cape", "Keep quiet")
  pick(tab, "cape")
  tab.click("Mend Monday’s tear → Gift 1")
  live_a_day(tab, "portrait", "Own up")
  live_a_day(tab, "corset", "Own up")
  live_a_day(tab, "helmet", "Own up")
  live_a_day(tab, "cape", "Own up")
  live_a_day(tab, "wig", "Own up")
  live_a_day(tab, "tiara", "Keep quiet")
  tab
}
