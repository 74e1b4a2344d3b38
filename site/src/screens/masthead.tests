import test_tabs { css, open_blank_tab }
import ../rules/game { Phase }
import ./sample_weeks { departure, first_turn }
import ./traveling { open_at, show_with_a_tag }

with test_tabs

test "with a keyboard alone, you can read what each day holds and what each sign means" {
  tab = open_at(departure(:skarvoy))
  tab.press_in("How it works", "enter")
  expect tab.has_text(css("dialog"), "The reindeer is loose")
  expect tab.texts(css("dialog .legend li"))[..4] == ["Warmth", "Dignity", "Gift", "String"]
}

test "How it works gives the rules for a no, a repair, a story, a suggestion, amends and a save" {
  tab = open_at(departure(:skarvoy))
  tab.click("How it works")
  for rule in [
    "Going against a no costs two if you own up, or four if you’re found out.",
    "Each mends one mark, which you choose",
    "Every story gets a tag at the exchange",
    "If it rates as high as what they asked for, and isn’t forbidden, they ask for that",
    "It costs no question and no goodwill, you can make several, and it’s for that day alone.",
    "a dear thing of theirs costs 1 goodwill at the exchange, and a priceless one 2",
    "If it’s used up or given away, that’s 3 or 6",
    "It’s worth that rating as it now is, plus one if it’s dear to you.",
    "Only that total is kept within 0 to 10.",
    "you’re asked before it’s thrown away",
  ] {
    expect tab.has_text(css("dialog"), rule)
  }
}

test "at every turn, whatever a mouse learns by hovering is also printed in How it works" {
  set_time_limit(120s)
  tab = open_blank_tab()
  show_with_a_tag(tab, first_turn(:santa_ilda, Phase.all[each(1..Phase.all.size)]))
  tab.press_in("How it works", "enter")
  printed = tab.texts(css("dialog :is(li, span):not(.sr-only, .score)"))
  others = printed.map(words => ":not([title=\"{words}\"])").join("")
  expect tab.count(css("[title]{others}")) == 0
}
