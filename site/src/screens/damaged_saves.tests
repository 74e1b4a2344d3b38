import json
import test_tabs { BrowserTab, css, open_blank_tab }
import ../rules/item { Item }
import ../rules/samples { dozen }
import ./sample_weeks { departure, facing }
import ./traveling { load, open_at, open_saved, saved_in }

with test_tabs

fn has_notice(tab: BrowserTab) -> Bool {
  tab.has_text(css("main"), "Your saved week couldn’t be read or played")
}

test "a damaged save gets a notice at packing, until something new is saved" {
  sound = json.encode(facing(:skarvoy, "The swan"))
  half: Text = sound.first_bytes(sound.size / 2)
  (damaged, kept) = if each(true, false) {
    (half, 0)
  } else {
    (sound.replace(`"suit"`, `"overcoat"`), 11)
  }

  tab = open_saved(damaged)
  expect has_notice(tab) and tab.is_visible("{kept} of 12")
  tab.reload()
  expect has_notice(tab) and tab.stored(:local, "suitcase") == damaged
  tab.click(css(".shelved[data-item=socks]"))
  tab.reload()
  expect not has_notice(tab) and tab.is_visible("{kept + 1} of 12")
}

test "the notice says if anything was salvaged" {
  notice = "Your saved week couldn’t be read or played, so you’re back at packing."
  tab = open_saved(`{"packed":["suit","suit","kite"]}`)
  expect tab.is_visible("2 of 12")
  expect tab.texts(css(".notice")) == ["{notice} What could be salvaged is in your suitcase."]
  load(tab, `{"trip":"ska`)
  expect tab.is_visible("0 of 12") and tab.texts(css(".notice")) == [notice]
}

test "the text of a save that can't be read is still in the browser once it's replaced" {
  tab = open_saved(`{"trip":"ska`)
  tab.click("Throw in the rest")
  expect not has_notice(tab) and tab.stored(:local, "suitcase.unread") == `{"trip":"ska`
}

// Each spoils a sound save of a week that's under way, by putting the second text for the first.
const spoilers = [
  (`"skarvoy"`, `"atlantis"`),
  (`"suit"`, `"anvil"`),
  (`"suit"`, `"tiara"`),
  (`"suit"`, `"kite"`),
  (`"suit",`, ""),
  (`"suit"`, `"suit","socks"`),
  (`"begin_week"`, `"dance"`),
  (`"begin_week"`, `{"forbid":12}`),
  (`true`, `false`),
]

test "however a save is damaged, the packing screen says so" {
  set_time_limit(120s)
  sound = json.encode(facing(:skarvoy, "The swan"))
  var damaged: List<Text> = ["null", "[]", `{"packed":["suit","suit"]}`, `{"is_checked_in":true}`]
  for (part, spoiled) in spoilers { damaged.push(sound.replace(part, spoiled)) }
  for size in 0..sound.size by 50 { damaged.push(sound.first_bytes(size)) }
  tab = open_blank_tab()
  for saved in damaged {
    load(tab, saved)
    expect (saved, has_notice(tab)) == (saved, true)
  }
}

test "a first visit gets no notice, and nor does anything that the page saves" {
  set_time_limit(120s)
  tab = open_blank_tab()
  load(tab, none)
  expect not has_notice(tab)
  for press in [
    "Fly to St Orran",
    css(".shelved[data-item=kite]"),
    "Take out the kite",
    "Throw in the rest",
    "Check it in",
    "Take the last suitcase",
  ] {
    tab.click(press)
    tab.reload()
    expect not has_notice(tab)
  }

  tab.click("Start over")
  tab.click("Unpack everything")
  expect not has_notice(tab) and tab.is_visible("0 of 12")
}

test "a week that's made unplayable while it's open gets the notice too" {
  tab = open_at(departure(:skarvoy))
  is_heard = each(true, false)
  tab.store(:local, "suitcase", `{"is_checked_in":true}`, is_heard: is_heard)
  if not is_heard { tab.click("Go empty-handed") }
  expect has_notice(tab)
}

test "a week whose save is made unreadable while it's open goes on, and is saved again" {
  var week = departure(:skarvoy)
  tab = open_at(week)
  tab.store(:local, "suitcase", `{"trip":"ska`, is_heard: each(true, false))
  tab.click("Go empty-handed")
  week.play(:go_without)
  expect saved_in(tab) == week and not has_notice(tab)
}

test "a save that has been tampered with can't break a ban" {
  packed =
    `["suit","tie","kite","bear","floss","novel","socks","scarf","dress","watch","whisky","pearls"]`
  moves = `["take_last_bag",{"forbid":0},"begin_week","go_without","tell_all",{"lend":0}]`
  tab = open_saved("\{\"packed\":{packed},\"is_checked_in\":true,\"moves\":{moves}}")
  expect tab.texts(css(".request strong")) == ["Ottoline wants your wind-up watch."]
  expect tab.count(css(".pocket .stamp")) == 0
}

test "a save that can't be played goes back to packing" {
  tab = open_saved(`{"packed":["suit"],"is_checked_in":true,"moves":["take_last_bag"]}`)
  tab.click("Throw in the rest")
  expect tab.is_visible("12 of 12")
  tab.click("Check it in")
  expect tab.is_visible("Take the last suitcase")
}

// Each list is left with the suit and the kite, in that order.
test "a saved list with a twin or a stranger's item can still be filled up and checked in" {
  packed =
    each(`["suit","suit","kite"]`, `["suit","tiara","kite"]`, `["cape","suit","kite","suit"]`)
  tab = open_saved("\{\"packed\":{packed}}")
  tab.click("Throw in the rest")
  expect tab.is_visible("12 of 12")
  tab.click("Check it in")
  tab.click("Take the last suitcase")
  tab.click("Your suitcase")
  expect tab.texts(css(".pocket .noun"))[..2] == ["Good suit", "Kite"]
}

test "a saved list of thirteen shows the first twelve, and checks in" {
  tab = open_saved("\{\"packed\":{json.encode(dozen + [Item.kite])}}")
  expect tab.is_visible("12 of 12") and tab.count(css(".case [data-item=kite]")) == 0
  tab.click("Check it in")
  expect tab.is_visible("Take the last suitcase")
}

test "moves that were saved before checking in aren't played" {
  moves = `["take_last_bag",{"forbid":0}]`
  tab = open_saved("\{\"packed\":{json.encode(dozen)},\"moves\":{moves}}")
  tab.click("Check it in")
  expect tab.is_visible("Take the last suitcase")
}
