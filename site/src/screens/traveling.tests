// Steps that the page tests share.
import test_tabs { BrowserTab, css, open_tab, wait }
import ../journey { Journey }
import ../rules/samples { dozen }
import ./saves { show }

// Packs the sample dozen, and takes the wrong suitcase.
pub fn arrive_in(town: Str) -> BrowserTab {
  tab = open_tab("/")
  tab.click("Fly to {town}")
  for thing in dozen { tab.click(css(".shelved[data-item={thing.name}]")) }
  tab.click("Check it in")
  tab.click("Take the last suitcase")
  tab
}

pub fn monday_in(town: Str) -> BrowserTab {
  tab = arrive_in(town)
  tab.click("Start the week")
  tab
}

pub fn pick(tab: BrowserTab, name: Str) { tab.click(css("[data-pocket={name}]")) }

// Loads the page afresh, and opens the first item's tag if there's a suitcase to pick from.
pub fn show_with_a_tag(tab: BrowserTab, week: Journey) {
  show(tab, week)
  first = css("[data-pocket]:first-child")
  if tab.count(first) == 1 { tab.click(first) }
}

// A target for each button that can be pressed. The first of a row of items stands for them all.
pub fn buttons(tab: BrowserTab) -> List<Text> {
  labels = tab.texts(css("button:enabled:not(.pocket, .shelved)"))
  items = [css(".pocket:first-child"), css(".shelved:first-child")]
  labels.map(label => css("button", text: label)) + items.filter(item => tab.count(item) == 1)
}

// The number beside each item that's still in the open suitcase.
pub fn ratings(tab: BrowserTab) -> Text {
  tab.texts(css(".pocket .score")).map(score => score[score.size - 1..].utf8_lossy()).join(" ")
}

// Waits for the stranger to finish typing, and then answers.
pub fn reply(tab: BrowserTab, label: Str) {
  wait(10s)
  tab.click(label)
}

pub fn latest_message(tab: BrowserTab) -> Text {
  wait(10s)
  tab.texts(css(".bubble p")).last() else ""
}

// Plays one day. You use an item without asking, and say yes to whatever the stranger wants.
pub fn live_a_day(tab: BrowserTab, item: Str, report: Str) {
  pick(tab, item)
  tab.click("Use it without asking")
  reply(tab, report)
  reply(tab, "Yes, take it")
  wait(10s)
  tab.click(css(".replies .primary"))
}

// The week that the tests of the exchange and the ending look back on. The suit is kept safe.
pub fn whole_week() -> BrowserTab {
  tab = arrive_in("Skarvøy")
  tab.click("Your suitcase")
  pick(tab, "suit")
  tab.click("Forbid it")
  tab.click("Start the week")
  live_a_day(tab, "cape", "Keep quiet")
  pick(tab, "cape")
  tab.click("Mend Monday’s tear → Gift 1")
  live_a_day(tab, "portrait", "Own up")
  live_a_day(tab, "corset", "Own up")
  live_a_day(tab, "helmet", "Own up")
  live_a_day(tab, "cape", "Own up")
  live_a_day(tab, "wig", "Own up")
  live_a_day(tab, "tiara", "Keep quiet")
  tab
}
