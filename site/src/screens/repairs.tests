import json
import test_tabs { BrowserTab, css, open_blank_tab }
import ../journey { Journey }
import ../rules/belonging { Belonging }
import ../rules/moves { Move }
import ../rules/occasion { Day, Occasion }
import ../rules/suitcase { capacity }
import ../story/tags { harm_name }
import ../story/trips { Trip }
import ./saves { departure, game_of, open_at, plain_move, play, play_until, saved_in }
import ./traveling { pick, show_with_a_tag }

with test_tabs

fn repairs_on_offer(tab: BrowserTab) -> List<Text> {
  tab.texts(css(".tag button", showing: "Mend"))
}

// Friday, with Monday's oil stain and Thursday's tear on the waders.
fn with_marked_waders() -> Journey {
  var week = departure(:st_orran)
  waders = game_of(week).theirs.slot_of(:waders) else panic("Bea has waders")
  play(edit week, :improvise(waders))
  play_until(edit week, "The foghorn")
  play(edit week, :improvise(waders))
  play_until(edit week, "A sheep on a ledge")
  week
}

test "you can mend the waders' new tear, and leave their old stain" {
  tab = open_at(with_marked_waders())
  pick(tab, "waders")
  expect repairs_on_offer(tab)
    == ["Mend Monday’s oil stain → String 1", "Mend Thursday’s tear → String 3"]
  tear = css(".tag button", showing: "tear")
  if each(false, true) { tab.double_click(tear) } else { tab.click(tear) }
  expect tab.texts(css(".forecast"))
    == ["3 against 5: enough to scrape by. It would come back with a mud stain."]
  tab.reload()
  pick(tab, "waders")
  expect repairs_on_offer(tab) == ["Mend Monday’s oil stain → String 3"]
  expect tab.is_visible("1 repair left")
}

test "a repair that an earlier version saved takes the oldest mark" {
  tab = open_blank_tab()
  saved =
    json.encode(with_marked_waders()).replace(`"say_goodnight"]`, `"say_goodnight",{"mend":0}]`)
  tab.store(:local, "suitcase", saved)
  tab.visit("/")
  expect tab.count(css("[data-pocket=waders] .stain.mended")) == 1
  expect tab.texts(css("[data-pocket=waders] .score")) == ["String 1"]
}

// The first thing in each suitcase goes to every occasion that it would come back from, until this
// day. Yours is forbidden overnight, so that the stranger can't mend it.
fn hard_week(trip: Trip, day: Day) -> Journey {
  var week = departure(trip)
  for slot in 0..capacity { play(edit week, :forbid(slot)) }
  loop {
    game = game_of(week)
    if game.allows(:go_without) and game.your_occasion().day == day { return week }
    if game.phase == :your_turn and would_come_back(game.theirs.things[0], game.your_occasion()) {
      play(edit week, :improvise(0))
    } else if game.phase == :their_turn
        and would_come_back(game.yours.things[0], game.their_occasion()) {
      for move in [Move.allow(0), :lend(0), :forbid(0)] { play(edit week, move) }
    } else {
      play(edit week, plain_move(game))
    }
  }
}

fn would_come_back(thing: Belonging, occasion: Occasion) -> Bool {
  thing.rating(occasion.need) > 0 and thing.item.fate(occasion.need) == :worn
}

test "every open mark can be chosen, and its repair mends it alone, for the rating that's shown" {
  set_time_limit(120s)
  today = each(Day.saturday, :big_day)
  week = hard_week(Trip.all[each(0..Trip.all.size)], today)
  thing = game_of(week).at_hand(0)
  expect thing.marks().size >= 2
  tab = open_blank_tab()
  for chosen in thing.outings {
    mark = chosen.mark else continue
    show_with_a_tag(tab, week)
    name = "Mend {chosen.occasion.day.label}’s {harm_name(mark.mishap.harm, thing.item)}"
    offer = tab.texts(css(".tag button", showing: name))
    tab.click(css(".tag button", showing: name))
    expect offer == tab.texts(css(".tag .sought")).map(rating => "{name} → {rating}")

    after = game_of(try saved_in(tab))
    expect after.repairs_left == 1
    expect after.at_hand(0).outings.map(outing => outing.mark?.mended_on)
      == thing.outings.map(outing => if outing == chosen { some(today) } else { none })
  }
}
