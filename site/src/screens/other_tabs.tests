import json
import test_tabs { css, open_blank_tab, open_tab }
import ../journey { Journey }
import ../rules/game { Phase }
import ../story/trips { Trip }
import ./sample_weeks {
  departure, facing, first_turn, game_of, packing_list, play, play_to_the_end, play_until,
}
import ./traveling { buttons, open_at, reply, save_elsewhere, saved_in, show_with_a_tag }

with test_tabs

test "a yes to starting over doesn't throw away a week that was begun after the question" {
  tab = open_at(departure(:skarvoy))
  tab.click("Start over")
  other = open_tab("/")
  other.click("Start over")
  other.click("Unpack everything")
  other.click("Throw in the rest")
  other.click("Check it in")
  other.click("Take the last suitcase")
  tab.click("Unpack everything")
  expect other.is_visible("This is not your suitcase.")
  expect tab.is_visible("Another tab had moved on, so that didn’t count.")
}

test "an old ending doesn't throw away the week that's now under way" {
  var finished = departure(:skarvoy)
  play_to_the_end(edit finished)
  tab = open_at(finished)
  week = facing(:santa_ilda, "The bell rope")
  save_elsewhere(tab, week)
  tab.click("Lose another suitcase")
  tab.click("Yes, pack again")
  expect saved_in(tab) == week and tab.texts(css(".stage h2")) == ["The bell rope"]
}

test "a yes to losing another suitcase doesn't throw away an album that came after the question" {
  var asked_about = departure(:skarvoy), newer = departure(:st_orran)
  play_to_the_end(edit asked_about)
  play_to_the_end(edit newer)
  tab = open_at(asked_about)
  tab.click("Lose another suitcase")
  tab.store(:local, "suitcase", json.encode(newer))
  tab.click("Yes, pack again")
  expect saved_in(tab) == newer
  expect tab.is_visible("Another tab had moved on, so that didn’t count.")
}

test "a yes to Monday's loan of the watch doesn't give it away on Wednesday" {
  var week = facing(:skarvoy, "Meeting the press")
  suit = try game_of(week).yours.slot_of(:suit)
  play(edit week, :forbid(suit))
  tab = open_at(week)
  expect tab.has_text(css(".request"), "wind-up watch. 5 against 4: a triumph. It would come back")

  play(edit week, :allow(suit))
  play_until(edit week, "The conductor")
  save_elsewhere(tab, week)
  tab.click("Yes, take it")
  expect saved_in(tab) == week
  expect tab.has_text(css(".request"), "wind-up watch. 5 against 4: a triumph. It would be gone")
}

// Presses each button of a tab that shows one journey while another is saved.
fn buttons_that_change_the_save(shown: Journey, saved: Journey) -> List<Text> {
  tab = open_blank_tab()
  show_with_a_tag(tab, shown)
  var culprits = List<Text>()
  for button in buttons(tab) {
    show_with_a_tag(tab, shown)
    save_elsewhere(tab, saved)
    tab.click(button)
    if tab.count(css("dialog .danger")) == 1 { tab.click(css("dialog .danger")) }
    if saved_in(tab) != saved { culprits.push(button) }
  }

  culprits
}

test "at no turn does any button change a week that its tab doesn't show" {
  set_time_limit(120s)
  phase = Phase.all[each(0..Phase.all.size)]
  shown = first_turn(:skarvoy, phase)
  expect buttons_that_change_the_save(shown, first_turn(:st_orran, phase)) == []
}

fn packing(trip: Trip, count: Size) -> Journey {
  var journey = Journey(trip: trip)
  journey.fill_up(packing_list[..count])
  journey
}

test "no button changes a packing list that its tab doesn't show" {
  set_time_limit(120s)
  count = each(3, 12)
  expect buttons_that_change_the_save(packing(:skarvoy, count), packing(:st_orran, count)) == []
}

test "a tab that catches up with another trip opens the new stranger's suitcase" {
  tab = open_at(departure(:skarvoy))
  save_elsewhere(tab, departure(:santa_ilda))
  tab.click("Go empty-handed")
  expect tab.texts(css("[role=tab][aria-selected=true]")) == ["Dev’s suitcase"]
}

test "a save that failed isn't taken for another tab's, and the week goes on" {
  tab = open_at(departure(:skarvoy))
  tab.set_storage_full(true)
  tab.click("Go empty-handed")
  reply(tab, "Tell Ottoline how it went")
  tab.set_storage_full(false)
  reply(tab, "Yes, take it")
  expect game_of(try saved_in(tab)).phase == :their_outcome
}
