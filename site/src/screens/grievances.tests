import test_tabs { BrowserTab, css }
import ../rules/moves { Move }
import ./sample_weeks {
  departure, facing, game_of, help_yourself, play, play_to, play_until, with_the_ring_gone,
  with_two_of_beas,
}
import ./traveling { goodwill, open_at, pick, skip_to }

with test_tabs

// Each is its thing, its cause and its cost.
fn raised(tab: BrowserTab) -> List<Text> {
  tab.texts(css(".grievance > header :is(h3, .cause, .cost)"))
}

test "Dev raises the ring that was given away unasked, though you owned up" {
  tab = open_at(with_the_ring_gone())
  expect raised(tab) == ["Ring in a box", "Without a yes: given away on Wednesday", "−6 goodwill"]
  expect tab.has_text(css(".grievance blockquote"), "my grandmother’s ring")
  expect tab.texts(css(".stage .words > p"))[1..] == [
    "Dev has something to say about the ring in a box. (−6)",
    "There’s some wincing and some laughing, and you shake hands.",
    "Goodwill 4",
  ]
}

test "Bea raises the notebook and the moth, but not the waders" {
  tab = open_at(with_two_of_beas())
  expect raised(tab) == [
    "Old notebook", "Without a yes: Tuesday’s ink stain", "−2 goodwill",
    "Framed moth", "Without a yes: given away on Wednesday", "−3 goodwill",
  ]
  expect goodwill(tab) == ["Goodwill 4"]
}

test "the cape's grievance is for the tear that had no yes, and goes if that's mended" {
  var week = departure(:skarvoy)
  cape = try game_of(week).theirs.slot_of(:cape)
  play(edit week, :ask_about(cape))
  play(edit week, :improvise(cape))
  play_until(edit week, "The northern lights")
  for move in [Move.ask_permission(cape), :improvise(cape)] { play(edit week, move) }
  play_until(edit week, "The reindeer is loose")
  is_mended = each(false, true)
  if is_mended { play(edit week, :mend_mark(cape, 0)) }
  play_to(edit week, :exchange)

  tab = open_at(week)
  expect tab.count(css("[data-tag=cape] .stain:not(.mended)")) == 1
  if is_mended {
    expect raised(tab) == [] and goodwill(tab) == ["Goodwill 10"]
  } else {
    expect raised(tab) == ["Fur cape", "Without a yes: Monday’s tear", "−1 goodwill"]
    expect goodwill(tab) == ["Goodwill 9"]
  }
}

test "a stained cardigan that's then used up is judged only on whether that had a yes" {
  var week = departure(:santa_ilda)
  cardigan = try game_of(week).theirs.slot_of(:cardigan)
  help_yourself(edit week, "The frost watch", :cardigan)
  play_until(edit week, "The bell rope")
  expect game_of(week).goodwill == 8
  asks = each(true, false)
  if asks { play(edit week, :ask_permission(cardigan)) }
  play(edit week, :improvise(cardigan))
  play_to(edit week, :exchange)

  tab = open_at(week)
  if asks {
    expect tab.count(css(".grievances")) == 0 and goodwill(tab) == ["Goodwill 10"]
    expect tab.texts(css("main button")) == ["Take what’s left to your big day"]
  } else {
    expect raised(tab) == ["Cardigan", "Without a yes: used up on Friday", "−3 goodwill"]
    expect tab.count(css(".grievances")) == 1 and goodwill(tab) == ["Goodwill 7"]
  }
}

fn warnings(tab: BrowserTab, item: Str) -> List<Text> {
  pick(tab, item)
  tab.texts(css("#tag .grudge"))
}

test "once its story is asked, the cape's tag shows what it carries, and what today would leave" {
  tab = open_at(departure(:skarvoy))
  expect warnings(tab, "cape") == [] and not tab.has_text(css("#tag"), "grievance")
  tab.click("Ask its story")
  expect warnings(tab, "cape") == ["Without a yes, today’s use would leave a grievance of 1."]
  tab.click("Use it without asking")
  carried = "Carries a grievance of 1: Monday’s tear."
  expect warnings(tab, "cape") == [carried]

  // It would be given away, then be of no use as string, and then be stained.
  for (title, warning) in [
    ("The groom’s grandmother", some(3)),
    ("Forty yards of bunting", none),
    ("The northern lights", some(1)),
  ] {
    skip_to(tab, title)
    expect warnings(tab, "cape")[0] == carried
    expect warnings(tab, "cape").get(1)
      == warning.map(cost => "Without a yes, today’s use would leave a grievance of {cost} in all.")
  }

  tab.click("Ask to use it")
  expect warnings(tab, "cape") == [carried]
  tab.click(css(".repairs button"))
  expect warnings(tab, "cape") == []
}

test "a tag keeps quiet about a grievance until its story is asked, even once the thing is gone" {
  var week = departure(:santa_ilda)
  help_yourself(edit week, "The mayor’s birthday", :ring)
  play_until(edit week, "The frost watch")
  tab = open_at(week)
  expect warnings(tab, "ring") == []
  tab.click("Ask its story")
  expect warnings(tab, "ring") == ["Carries a grievance of 6: given away on Wednesday."]
}

test "a no doesn't hide the warning, and an ordinary thing or a harmless use gets none" {
  (title, item, expected) = each(
    ("The groom’s grandmother", "tiara", 1),
    ("The groom’s grandmother", "helmet", 0),
    ("The rehearsal speech", "tiara", 0),
  )
  tab = open_at(facing(:skarvoy, title))
  pick(tab, item)
  tab.click("Ask its story")
  expect warnings(tab, item).size == expected
  if expected == 1 {
    tab.click("Ask to use it")
    expect warnings(tab, item) == ["Without a yes, today’s use would leave a grievance of 6."]
  }
}
