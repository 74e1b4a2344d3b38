import test_tabs { BrowserTab, css, open_tab, wait }
import ../art/reading { is_cropped, on_stage }
import ../journey { Journey }
import ../rules/item { Item }
import ./sample_weeks {
  departure, game_of, give, help_yourself, play, play_to, play_until, with_a_stained_watch,
  with_the_ring_gone, with_two_of_beas, with_two_secrets, without_the_bear,
}
import ../rules/suitcase { capacity }
import ./traveling { goodwill, open_at, pick, save_elsewhere, saved_in, show }

with test_tabs

fn holds(tab: BrowserTab, who: Str, item: Str) -> Bool {
  tab.count(css("{on_stage} [data-item]")) == 1
    and tab.count(css("{on_stage} [data-look={who}] [data-item={item}]")) == 1
}

test "Dev holds the ukulele and answers, and both tags tell of it" {
  var week = with_the_ring_gone()
  tab = open_at(week)
  expect tab.count(css("{on_stage} [data-item]")) == 0
  give(edit week, :ukulele, :ring)
  show(tab, week)
  expect holds(tab, "dev", "ukulele")
  expect tab.texts(css(".stage .words > p"))[1..] == [
    "Dev has something to say about the ring in a box. (−6)",
    "You give Dev your ukulele. (+4)",
    "“your ukulele? oh. that’s really kind. it doesn’t totally fix it, sorry, but it helps. it does help”",
    "Going through it all takes two hours, and neither of you is in any hurry.",
    "Goodwill 8",
  ]
  expect tab.texts(css("[data-tag=ukulele] li")) == [
    "Worn by Dev on Sunday. The question. Borrowed all four strings off the ukulele, and put them back in a new order. A triumph.",
    "Given away by you at the exchange. A present for Dev, to make up for the ring in a box.",
  ]
  expect tab.texts(css("[data-tag=ring] li")).last()
    == "Amends at the exchange. You gave Dev your ukulele to make up for it. The grievance has 2 left."
}

test "a present that never went out gets a tag, and is out of reach on the big day" {
  var week = with_the_ring_gone()
  give(edit week, :bear, :ring)
  tab = open_at(week)
  expect tab.texts(css("[data-tag=bear] :is(.stamp, strong)"))
    == ["Given away", "Given away by you at the exchange."]
  expect tab.count(css(".untouched [data-item=bear]")) == 0
  expect tab.has_text(css("[data-tag=ring]"), "It’s settled.")
  tab.click("Take what’s left to your big day")
  pick(tab, "bear")
  expect tab.is_disabled("Use it") and tab.has_text(css("#tag"), "A present for Dev")
}

test "the picture has the latest present, with its marks, which can't be mended afterward" {
  set_time_limit(120s)
  var week = with_a_stained_watch()
  give(edit week, :ukulele, :specimen)
  give(edit week, :watch, :notebook)
  tab = open_at(week)
  expect holds(tab, "bea", "watch") and tab.count(css("{on_stage} .mark")) == 1
  for width in [320, 700, 1280] {
    tab.resize(width, 800)
    expect not is_cropped(tab, on_stage)
  }

  tab.click("Take what’s left to your big day")
  pick(tab, "watch")
  expect tab.count(css(".repairs")) == 0
}

// Returns what you're told that the present would do.
fn choose(tab: BrowserTab, present: Item, wronged: Item) -> List<Text> {
  tab.click("Make amends for the {wronged.noun}")
  tab.click(css("[data-present={present.name}]"))
  expect tab.count(css(".preview [data-item={present.name}]")) == 1
  tab.texts(css(".preview p"))
}

test "seven things could be given for the ring, and backing out changes nothing" {
  week = with_the_ring_gone()
  tab = open_at(week)
  before = tab.screen()
  expect choose(tab, :bear, :ring) == [
    "Worth 6, which would settle it.",
    "Goodwill would go from 4 to 10.",
    "Best left for your big day: gift 5, against 5.",
  ]
  expect tab.texts(css("[data-present] :is(.noun, .worth)")).join(", ")
    == "Knitted jumper, Worth 3, Long scarf, Worth 3, Silk tie, Worth 3, Whisky, Worth 5, One-eyed bear, Worth 6, Fat novel, Worth 3, Ukulele, Worth 4"
  if each(true, false) { tab.click("Never mind") } else { tab.press("escape") }
  expect saved_in(tab) == week and tab.screen() == before
  tab.click("Make amends for the ring in a box")
  expect tab.count(css("dialog .primary, [aria-pressed=true]")) == 0
}

test "the best that's left for the big day counts what you had forbidden" {
  expect choose(open_at(with_the_ring_gone()), :whisky, :ring)[2]
    == "Best left for your big day: gift 5, against 5."
}

test "a double click gives the ukulele once, and no second present can be given for the ring" {
  var week = with_the_ring_gone()
  tab = open_at(week)
  expect choose(tab, :ukulele, :ring)[0] == "Worth 4, which would leave 2."
  tab.double_click("Give the ukulele")
  give(edit week, :ukulele, :ring)
  for _ in 0..2 {
    expect saved_in(tab) == week and goodwill(tab) == ["Goodwill 8"]
    expect tab.texts(css(".grievance footer"))
      == ["You gave your ukulele, worth 4. The grievance has 2 left."]
    expect tab.count(css(".grievance button, dialog[open]")) == 0 and holds(tab, "dev", "ukulele")
    expect tab.texts(css(".tally b"))[..4] == ["7", "2", "1", "2"]
    tab.reload()
  }

  tab.click("Take what’s left to your big day")
  pick(tab, "ukulele")
  expect tab.is_disabled("Use it")
}

test "a present can settle a grievance and leave goodwill at 0, as you're shown beforehand" {
  tab = open_at(with_two_secrets())
  expect goodwill(tab) == ["Goodwill 0"]
  expect tab.texts(css(".stage .words > p"))[1..4] == [
    "The truth comes out about Wednesday and the ring in a box. (−4)",
    "The truth comes out about Saturday and the lime pickle. (−3)",
    "Dev has something to say about the ring in a box and the lime pickle. (−9)",
  ]
  expect choose(tab, :tie, :pickle)[..2]
    == ["Worth 3, which would settle it.", "Goodwill would stay at 0."]
  tab.click("Give the silk tie")
  expect goodwill(tab) == ["Goodwill 0"] and tab.has_text(css("[data-grievance=pickle]"), "settled")
  expect choose(tab, :bear, :ring)[1] == "Goodwill would go from 0 to 3."
  expect tab.count(css("[data-present=tie]")) == 0
  tab.click("Give the one-eyed bear")
  expect goodwill(tab) == ["Goodwill 3"] and holds(tab, "dev", "bear")
}

test "amends bring Bea back to 9 and no more, and leave the scarf to scrape by" {
  tab = open_at(with_two_of_beas())
  expect choose(tab, :jumper, :specimen)[1..]
    == ["Goodwill would go from 4 to 7.", "Best left for your big day: warmth 4, against 5."]
  tab.click("Give the knitted jumper")
  expect choose(tab, :ukulele, :notebook)[0] == "Worth 5, which would settle it."
  tab.click("Give the ukulele")
  expect goodwill(tab) == ["Goodwill 9"] and tab.has_text(css(".stage"), "(+5)")
  tab.click("Take what’s left to your big day")
  pick(tab, "scarf")
  tab.click("Use it")
  expect tab.texts(css(".stage .stamp")) == ["Scraped by"]
}

test "a present is worth what it is now, with its story, wear and damage" {
  tab = open_at(with_a_stained_watch())
  expect choose(tab, :watch, :specimen)[0] == "Worth 3, which would settle it."
  expect tab.count(css(".preview .mark")) == 1

  var week = without_the_bear()
  help_yourself(edit week, "The mayor’s birthday", :ring)
  play_until(edit week, "The question")
  play(edit week, :explain(try game_of(week).wanted(), "I know one chord."))
  play_to(edit week, :exchange)
  show(tab, week)
  expect choose(tab, :ukulele, :ring)[0] == "Worth 5, which would leave 1."
}

test "amends can be made by keyboard, and the focus goes back, or on to the answer" {
  tab = open_at(with_two_of_beas())
  opener = "Make amends for the old notebook"
  tab.press_in(opener, "enter")
  tab.press("escape")
  expect tab.is_focused(opener)
  for key in ["enter", "tab", "space"] { tab.press(key) }
  expect tab.is_focused(css("[data-present=jumper][aria-pressed=true]"))
  for _ in 0..6 { tab.press("tab") }
  expect tab.is_focused("Give the knitted jumper")
  tab.press("enter")
  expect tab.is_focused(css("#stage")) and goodwill(tab) == ["Goodwill 6"]
  tab.press("tab")
  expect tab.is_focused("Make amends for the framed moth")
}

test "what another tab gives away can't be given again, and nor can a second present" {
  var week = with_two_of_beas()
  tab = open_at(week)
  _ = choose(tab, :bear, :notebook)
  (present, wronged) = each((Item.bear, Item.specimen), (:tie, :notebook))
  if each(true, false) {
    other = open_tab("/")
    _ = choose(other, present, wronged)
    other.click("Give the {present.noun}")
    give(edit week, present, wronged)
  } else {
    give(edit week, present, wronged)
    save_elsewhere(tab, week)
    tab.click("Give the one-eyed bear")
    expect tab.is_visible("Another tab had moved on, so that didn’t count.")
  }

  expect saved_in(tab) == week and not tab.is_visible("Give the one-eyed bear")
}

test "a double click on the way to a present doesn't give it, or leave the exchange" {
  set_time_limit(120s)
  week = with_two_of_beas()
  tab = open_at(week)
  tab.resize(each(320, 1280), 640)
  tab.double_click("Make amends for the framed moth")
  for present in ["jumper", "ukulele"] {
    wait(1s)
    tab.double_click(css("[data-present={present}]"))
  }

  wait(1s)
  tab.double_click("Never mind")
  expect saved_in(tab) == week
}

// You take all four of Dev's treasures and keep quiet, and he's lent nothing.
fn at_its_fullest() -> Journey {
  var week = departure(:santa_ilda)
  for slot in 0..capacity { play(edit week, :forbid(slot)) }
  for (title, thing) in [
    ("The reading of the will", Item.top_hat),
    ("The mayor’s birthday", :ring),
    ("The frost watch", :pickle),
    ("The bell rope", :cardigan),
  ] {
    help_yourself(edit week, title, thing)
    play(edit week, :keep_quiet)
  }

  play_to(edit week, :exchange)
  week
}

fn is_within(tab: BrowserTab, inner: Str, outer: Str) -> Bool {
  (box, frame) = (tab.bounding_box(css(inner)), tab.bounding_box(css(outer)))
  box.x >= frame.x - 0.5 and box.x + box.width <= frame.x + frame.width + 0.5
}

test "four grievances and a full suitcase fit from a phone's width up, and hide no choice" {
  set_time_limit(120s)
  tab = open_at(at_its_fullest())
  tab.resize(each(320, 650, 1280), 640)
  for (present, wronged) in [
    (Item.bear, Item.ring),
    (:kite, :pickle),
    (:tie, :cardigan),
    (:overcoat, :top_hat),
  ] {
    _ = choose(tab, present, wronged)
    expect not tab.overflows_horizontally(css("dialog[open]"))
    expect is_within(tab, ".decision .primary", ".decision .row")
    expect is_within(
      tab,
      "[data-grievance={wronged.name}] footer > button",
      "[data-grievance={wronged.name}] > footer",
    )
    tab.focus("Give the {present.noun}")
    tab.press("shift+tab")
    wait(1s)
    expect not tab.bounding_box(css("[data-present]:focus"))
      .overlaps(tab.bounding_box(css(".decision")))
    tab.click("Give the {present.noun}")
    wait(1s)
    expect not tab.overflows_horizontally(css("html")) and not is_cropped(tab, on_stage)
  }

  sky = tab.bounding_box(css("{on_stage} > g > rect:first-child"))
  expect sky.y <= tab.bounding_box(css(on_stage)).y
  expect tab.count(css(".grievance")) == 4 and tab.count(css(".grievance button")) == 0
}
