import test_tabs { BrowserTab, css, open_tab, wait }
import ../art/reading { on_stage }
import ../rules/game { Phase }
import ../rules/suitcase { capacity }
import ./sample_weeks { arrival, facing, first_turn, game_of, play, play_until }
import ./traveling {
  latest_message, open_at, open_saved, pick, press_on_tag, reply, request, save_elsewhere, saved_in,
  skip_to, stamps,
}
import ../rules/item { Item }

with test_tabs

const button = "Suggest this instead"

// Wednesday in Skarvøy, at goodwill 6.
fn asked_for_the_watch() -> BrowserTab {
  tab = open_at(facing(:skarvoy, "The conductor"))
  expect is_asking_for(tab, "watch") and tab.is_visible("Goodwill 6")
  tab
}

// The stage's picture and its words both have this thing.
fn is_asking_for(tab: BrowserTab, name: Str) -> Bool {
  tab.count(css("{on_stage} [data-item={name}]")) == 1 and tab.has_text(css(".request"), "{name}. ")
}

// Each suggestion on the phone, and then its answer.
fn suggestions(tab: BrowserTab) -> List<Text> {
  wait(10s)
  said = tab.texts(css(".bubble p"))
  var found = List<Text>()
  for i, message in said {
    if message.starts_with("How about") { found.extend(said[i..i + 2]) }
  }

  found
}

test "Ottoline takes the whisky for the watch, and asks for the watch again on Saturday" {
  tab = asked_for_the_watch()
  expect tab.texts(css(".tag h3")) == ["Wind-up watch"] and not tab.is_visible(button)
  press_on_tag(tab, "whisky", button)
  expect request(tab)
    == "Ottoline wants your whisky. 5 against 4: a triumph. It would be gone for good."
  expect is_asking_for(tab, "whisky") and not tab.is_visible(button)
  expect tab.is_visible("Your whisky would be perfect. You would never meet again. May I?")
  expect tab.is_visible("Goodwill 6")
  expect stamps(tab, "watch") == [] and stamps(tab, "whisky") == []

  reply(tab, "Yes, take it")
  expect stamps(tab, "whisky") == ["Given away"]
    and tab.texts(css(".stage .stamp")) == ["A triumph"]
  expect tab.is_visible("Goodwill 7")
  expect stamps(tab, "watch") == [] and tab.count(css(".ban")) == 0

  skip_to(tab, "The understudy")
  expect is_asking_for(tab, "watch")
  pick(tab, "whisky")
  expect not tab.is_visible(button)
}

test "two suggestions outlast a reload, and the second can have its story told" {
  tab = asked_for_the_watch()
  press_on_tag(tab, "whisky", button)
  press_on_tag(tab, "bear", button)
  tab.reload()
  expect suggestions(tab) == [
    "How about the whisky instead?",
    "The whisky! Every bit as good. I was about to think of it myself.",
    "How about the one-eyed bear instead?",
    "The one-eyed bear? A change of cast, and no worse. I do like to be directed.",
  ]
  expect is_asking_for(tab, "bear") and tab.texts(css(".tag h3")) == ["One-eyed bear"]
  tab.click("Tell its story (+1)")
  tab.click("Send")
  expect tab.has_text(css(".request"), "one-eyed bear. 6 against 4")
  reply(tab, "Yes, take it")
  expect stamps(tab, "bear") == ["Given away"] and tab.is_visible("Goodwill 8")
  expect stamps(tab, "watch") == [] and stamps(tab, "whisky") == []
}

test "a no to the whisky forbids it, and she chooses afresh, whatever was suggested before" {
  tab = asked_for_the_watch()
  if each(false, true) { press_on_tag(tab, "bear", button) }
  press_on_tag(tab, "whisky", button)
  reply(tab, "No, not that")
  expect tab.count(css(".ban")) == 1 and tab.count(css("[data-pocket=whisky] .ban")) == 1
  expect is_asking_for(tab, "watch")
}

test "the floss is no use as a gift, and leaves her request as it was" {
  tab = asked_for_the_watch()
  press_on_tag(tab, "floss", button)
  expect latest_message(tab)
    == "The dental floss? Darling, that is no use as a gift, and I have worked with tenors."
  expect is_asking_for(tab, "watch") and tab.is_visible("Goodwill 6")
  press_on_tag(tab, "whisky", button)
  press_on_tag(tab, "floss", button)
  expect is_asking_for(tab, "whisky")
}

test "she turns down the kite, which is worse, and the whisky while it's forbidden" {
  tab = asked_for_the_watch()
  press_on_tag(tab, "kite", button)
  expect latest_message(tab).starts_with("The kite? Not as good as what I asked for")
  pick(tab, "whisky")
  tab.click("Forbid it")
  press_on_tag(tab, "whisky", button)
  expect latest_message(tab).starts_with("But you have forbidden me the whisky")
  expect is_asking_for(tab, "watch") and tab.count(css("[data-pocket=whisky] .ban")) == 1
}

test "with everything forbidden, she turns down each suggestion, and you can only wish her luck" {
  var week = arrival(:skarvoy)
  for slot in 0..capacity { play(edit week, :forbid(slot)) }
  play_until(edit week, "Meeting the press")
  tab = open_at(week)
  press_on_tag(tab, "suit", button)
  expect latest_message(tab).starts_with("But you have forbidden me the good suit")
  press_on_tag(tab, "bear", button)
  expect latest_message(tab).starts_with("The one-eyed bear? Darling, that is no use for dignity")
  expect tab.is_visible("Goodwill 4") and tab.texts(css(".replies > *")) == ["Wish Ottoline luck"]
}

test "a double click suggests the jumper once, and Bea has the overcoat on Sunday" {
  var week = facing(:st_orran, "First night on the moor")
  tab = open_at(week)
  expect is_asking_for(tab, "overcoat") and tab.is_visible("Goodwill 5")
  pick(tab, "jumper")
  tab.double_click(button)
  expect suggestions(tab).size == 2
  play(edit week, :suggest(try game_of(week).yours.slot_of(:jumper)))
  expect saved_in(tab) == week and stamps(tab, "jumper") == []

  reply(tab, "Yes, take it")
  expect tab.has_text(css(".aftermath"), "a mud stain on the knitted jumper")
  expect stamps(tab, "jumper") == ["Worn"] and stamps(tab, "overcoat") == []
  expect tab.is_visible("Goodwill 7")
  skip_to(tab, "The last night")
  expect is_asking_for(tab, "overcoat")
}

test "at any width, a double click makes one suggestion, and its answer is in sight" {
  set_time_limit(120s)
  var week = facing(:skarvoy, "The conductor")
  tab = open_at(week)
  tab.resize(each(320, 700, 1280), 640)
  for thing in [Item.floss, :whisky] {
    pick(tab, thing.name)
    expect not tab.overflows_horizontally(css("html"))
    tab.double_click(button)
    wait(10s)
    play(edit week, :suggest(try game_of(week).yours.slot_of(thing)))
    expect saved_in(tab) == week
    for part in [".bubble:last-child", ".replies"] {
      box = tab.bounding_box(css(part))
      expect box.y >= 0 and box.y + box.height <= 640.5
    }
  }
}

test "a suggestion can be made and agreed to by keyboard" {
  tab = asked_for_the_watch()
  tab.press_in(css("[data-pocket=whisky]"), "enter")
  for _ in 0..7 { tab.press("tab") }
  expect tab.is_focused(button)

  // The second Enter lands on the box around the replies, and does nothing.
  for key in [each("enter", "space"), "enter"] { tab.press(key) }
  expect suggestions(tab).size == 2 and tab.is_focused(css("#replies"))
  for key in ["tab", "tab", "enter"] { tab.press(key) }
  expect stamps(tab, "whisky") == ["Given away"]
}

test "the button is only on your things, and only while the stranger is waiting" {
  phase = each(Phase.ground_rules, :your_turn, :your_outcome, :their_turn, :their_outcome, :big_day)
  tab = open_at(first_turn(:skarvoy, phase))
  tab.click("Your suitcase")
  pick(tab, "watch")
  expect tab.is_visible(button) == (phase == :their_turn)
  if phase == :big_day { return }
  tab.click("Ottoline’s suitcase")
  pick(tab, "tiara")
  expect not tab.is_visible(button)
}

test "another tab's suggestion is the request here too, and a yes that missed it lends nothing" {
  var week = facing(:skarvoy, "The conductor")
  tab = open_at(week)
  play(edit week, :suggest(try game_of(week).yours.slot_of(:whisky)))
  if each(true, false) {
    press_on_tag(open_tab("/"), "whisky", button)
  } else {
    save_elsewhere(tab, week)
    tab.click("Yes, take it")
  }

  expect saved_in(tab) == week and is_asking_for(tab, "whisky")
}

// The page saved this before there were suggestions, with the watch just forbidden.
const old_save = """
  \{"trip":"skarvoy",
  "packed":["overcoat","suit","jumper","scarf","tie","watch","whisky","bear","kite","floss","novel","ukulele"],
  "is_checked_in":true,"moves":["take_last_bag","begin_week",\{"forbid":1},\{"allow":1},
  "go_without","tell_all",\{"lend":1},"say_goodnight",
  "go_without","tell_all",\{"lend":0},"say_goodnight",
  "go_without","tell_all",\{"forbid":5}]}
  """

test "an older save opens where it was, and takes a suggestion" {
  tab = open_saved(old_save)
  expect is_asking_for(tab, "whisky") and tab.is_visible("Goodwill 6")
  press_on_tag(tab, "bear", button)
  tab.reload()
  expect is_asking_for(tab, "bear")
}
