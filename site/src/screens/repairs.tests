import json
import test_tabs { BrowserTab, css, open_blank_tab }
import ../journey { Journey }
import ./saves { departure, game_of, open_at, play, play_until }
import ./traveling { pick }

with test_tabs

fn repairs_on_offer(tab: BrowserTab) -> List<Text> {
  tab.texts(css(".tag button", showing: "Mend"))
}

// Friday, with Monday's oil stain and Thursday's tear on the waders.
pub fn with_marked_waders() -> Journey {
  var week = departure(:st_orran)
  waders = game_of(week).theirs.slot_of(:waders) else panic("Bea has waders")
  play(edit week, :improvise(waders))
  play_until(edit week, "The foghorn")
  play(edit week, :improvise(waders))
  play_until(edit week, "A sheep on a ledge")
  week
}

test "you can mend the waders' new tear, and leave their old stain" {
  tab = open_at(with_marked_waders())
  pick(tab, "waders")
  expect repairs_on_offer(tab)
    == ["Mend Monday’s oil stain for String 1", "Mend Thursday’s tear for String 3"]
  tear = css(".tag button", showing: "tear")
  if each(false, true) { tab.double_click(tear) } else { tab.click(tear) }
  expect tab.texts(css(".forecast"))
    == ["3 against 5: enough to scrape by. It would come back with a mud stain."]
  tab.reload()
  pick(tab, "waders")
  expect repairs_on_offer(tab) == ["Mend Monday’s oil stain for String 1"]
  expect tab.is_visible("1 repair left")
}

test "a repair that an earlier version saved takes the oldest mark" {
  tab = open_blank_tab()
  saved =
    json.encode(with_marked_waders()).replace(`"say_goodnight"]`, `"say_goodnight",{"mend":0}]`)
  tab.store(:local, "suitcase", saved)
  tab.visit("/")
  expect tab.count(css("[data-pocket=waders] .stain.mended")) == 1
  expect tab.texts(css("[data-pocket=waders] .score")) == ["String 1"]
}
