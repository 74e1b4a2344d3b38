import json
import test_tabs { BrowserTab, css, open_blank_tab }
import ../rules/occasion { Day }
import ../story/tags { harm_name }
import ../story/trips { Trip }
import ./sample_weeks { game_of, hard_week, with_marked_waders }
import ./traveling { open_at, open_saved, pick, saved_in, show_with_a_tag }

with test_tabs

fn repair_buttons(tab: BrowserTab) -> List<Text> { tab.texts(css(".tag button", showing: "Mend")) }

test "you can mend the waders' new tear, and leave their old stain" {
  tab = open_at(with_marked_waders())
  pick(tab, "waders")
  expect repair_buttons(tab)
    == ["Mend Monday’s oil stain → String 1", "Mend Thursday’s tear → String 3"]
  tear = css(".tag button", showing: "tear")
  if each(false, true) { tab.double_click(tear) } else { tab.click(tear) }
  expect tab.texts(css(".forecast"))
    == ["3 against 5: enough to scrape by. It would come back with a mud stain."]
  tab.reload()
  pick(tab, "waders")
  expect repair_buttons(tab) == ["Mend Monday’s oil stain → String 3"]
  expect tab.is_visible("1 repair left")
}

test "a repair that an earlier version saved takes the oldest mark" {
  saved =
    json.encode(with_marked_waders()).replace(`"say_goodnight"]`, `"say_goodnight",{"mend":0}]`)
  tab = open_saved(saved)
  expect tab.count(css("[data-pocket=waders] .stain.mended")) == 1
  expect tab.texts(css("[data-pocket=waders] .score")) == ["String 1"]
}

test "every open mark can be chosen, and its repair mends it alone, for the rating that's shown" {
  set_time_limit(120s)
  today = each(Day.saturday, :big_day)
  week = hard_week(Trip.all[each(0..Trip.all.size)], today)
  thing = game_of(week).at_hand(0)
  expect thing.marks().size >= 2
  tab = open_blank_tab()
  for chosen in thing.outings {
    mark = chosen.mark else continue
    show_with_a_tag(tab, week)
    name = "Mend {chosen.occasion.day.label}’s {harm_name(mark.mishap.harm, thing.item)}"
    label = tab.texts(css(".tag button", showing: name))
    tab.click(css(".tag button", showing: name))
    expect label == tab.texts(css(".tag .sought")).map(rating => "{name} → {rating}")

    after = game_of(try saved_in(tab))
    expect after.repairs_left == 1
    expect after.at_hand(0).outings.map(outing => outing.mark?.mended_on)
      == thing.outings.map(outing => if outing == chosen { some(today) } else { none })
  }
}
