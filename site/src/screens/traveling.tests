// Steps that the page tests share.
import test_tabs { BrowserTab, css, open_tab, wait }
import ../rules/samples { dozen }

// Packs the sample dozen, and takes the wrong suitcase.
pub fn arrive_in(town: Str) -> BrowserTab {
  tab = open_tab("/")
  tab.click("Fly to {town}")
  for thing in dozen { tab.click(css(".shelved[data-item={thing.name}]")) }
  tab.click("Check it in")
  tab.click("Take the last suitcase")
  tab
}

pub fn monday_in(town: Str) -> BrowserTab {
  tab = arrive_in(town)
  tab.click("Start the week")
  tab
}

pub fn pick(tab: BrowserTab, name: Str) { tab.click(css("[data-pocket={name}]")) }

// The number beside each item that's still in the open suitcase.
pub fn ratings(tab: BrowserTab) -> Text {
  tab.texts(css(".pocket .score")).map(score => score[score.size - 1..].utf8_lossy()).join(" ")
}

// Waits for the stranger to finish typing, and then answers.
pub fn reply(tab: BrowserTab, label: Str) {
  wait(10s)
  tab.click(label)
}

pub fn latest_message(tab: BrowserTab) -> Text {
  wait(10s)
  tab.texts(css(".bubble p")).last() else ""
}
