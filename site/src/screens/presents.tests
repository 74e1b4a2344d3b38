import test_tabs { BrowserTab, css }
import ../art/reading { is_cropped, on_stage }
import ./saves { give, open_at, show, with_a_stained_watch, with_the_ring_gone }
import ./traveling { pick }

with test_tabs

fn holds(tab: BrowserTab, who: Str, item: Str) -> Bool {
  tab.count(css("{on_stage} [data-item]")) == 1
    and tab.count(css("{on_stage} [data-look={who}] [data-item={item}]")) == 1
}

test "Dev holds the ukulele and answers, and both tags tell of it" {
  var week = with_the_ring_gone()
  tab = open_at(week)
  expect tab.count(css("{on_stage} [data-item]")) == 0
  give(edit week, :ukulele, :ring)
  show(tab, week)
  expect holds(tab, "dev", "ukulele")
  expect tab.texts(css(".stage .words > p"))[1..] == [
    "Dev has something to say about the ring in a box. (−6)",
    "You give Dev your ukulele. (+4)",
    "“your ukulele? oh. that’s really kind. it doesn’t totally fix it, sorry, but it helps. it does help”",
    "Going through it all takes two hours, and neither of you is in any hurry.",
    "Goodwill 8",
  ]
  expect tab.texts(css("[data-tag=ukulele] li")) == [
    "Worn by Dev on Sunday. The question. Borrowed all four strings off the ukulele, and put them back in a new order. A triumph.",
    "Given away by you at the exchange. A present for Dev, to make up for the ring in a box.",
  ]
  expect tab.texts(css("[data-tag=ring] li")).last()
    == "Amends at the exchange. You gave Dev your ukulele to make up for it. The grievance has 2 left."
}

test "a present that never went out gets a tag, and is out of reach on the big day" {
  var week = with_the_ring_gone()
  give(edit week, :bear, :ring)
  tab = open_at(week)
  expect tab.texts(css("[data-tag=bear] :is(.stamp, strong)"))
    == ["Given away", "Given away by you at the exchange."]
  expect tab.count(css(".untouched [data-item=bear]")) == 0
  expect tab.has_text(css("[data-tag=ring]"), "It’s settled.")
  tab.click("Take what’s left to your big day")
  pick(tab, "bear")
  expect tab.is_disabled("Use it") and tab.has_text(css("#tag"), "A present for Dev")
}

test "the picture has the latest present, with its marks, which can't be mended afterward" {
  set_time_limit(120s)
  var week = with_a_stained_watch()
  give(edit week, :ukulele, :specimen)
  give(edit week, :watch, :notebook)
  tab = open_at(week)
  expect holds(tab, "bea", "watch") and tab.count(css("{on_stage} .mark")) == 1
  for width in [320, 700, 1280] {
    tab.resize(width, 800)
    expect not is_cropped(tab, on_stage)
  }

  tab.click("Take what’s left to your big day")
  pick(tab, "watch")
  expect tab.count(css(".repairs")) == 0
}
