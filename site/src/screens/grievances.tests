import test_tabs { BrowserTab, css }
import ../rules/moves { Move }
import ./saves {
  departure, game_of, open_at, play, play_to, play_until, help_yourself, with_the_ring_gone,
  with_two_of_beas,
}

with test_tabs

// Each is its thing, its cause and its cost.
fn raised(tab: BrowserTab) -> List<Text> {
  tab.texts(css(".grievance > header :is(h3, .cause, .cost)"))
}

fn goodwill(tab: BrowserTab) -> List<Text> { tab.texts(css(".stage .hearts small")) }

test "Dev raises the ring that was given away unasked, though you owned up" {
  tab = open_at(with_the_ring_gone())
  expect raised(tab) == ["Ring in a box", "Given away on Wednesday", "−6 goodwill"]
  expect tab.has_text(css(".grievance blockquote"), "my grandmother’s ring")
  expect tab.texts(css(".stage .words > p"))[1..] == [
    "Dev has something to say about the ring in a box. (−6)",
    "There’s some wincing and some laughing, and you shake hands.",
    "Goodwill 4",
  ]
}

test "Bea raises the notebook and the moth, but not the waders" {
  tab = open_at(with_two_of_beas())
  expect raised(tab) == [
    "Old notebook", "Tuesday’s ink stain", "−2 goodwill",
    "Framed moth", "Given away on Wednesday", "−3 goodwill",
  ]
  expect goodwill(tab) == ["Goodwill 4"]
}

test "the cape's grievance is for the tear that had no yes, and goes if that's mended" {
  var week = departure(:skarvoy)
  cape = try game_of(week).theirs.slot_of(:cape)
  play(edit week, :ask_about(cape))
  play(edit week, :improvise(cape))
  play_until(edit week, "The northern lights")
  for move in [Move.ask_permission(cape), :improvise(cape)] { play(edit week, move) }
  play_until(edit week, "The reindeer is loose")
  is_mended = each(false, true)
  if is_mended { play(edit week, :mend_mark(cape, 0)) }
  play_to(edit week, :exchange)

  tab = open_at(week)
  expect tab.count(css("[data-tag=cape] .stain:not(.mended)")) == 1
  if is_mended {
    expect raised(tab) == [] and goodwill(tab) == ["Goodwill 10"]
  } else {
    expect raised(tab) == ["Fur cape", "Monday’s tear", "−1 goodwill"]
    expect goodwill(tab) == ["Goodwill 9"]
  }
}

test "a stained cardigan that's then used up is judged only on whether that had a yes" {
  var week = departure(:santa_ilda)
  cardigan = try game_of(week).theirs.slot_of(:cardigan)
  help_yourself(edit week, "The frost watch", :cardigan)
  play_until(edit week, "The bell rope")
  expect game_of(week).goodwill == 8
  asks = each(true, false)
  if asks { play(edit week, :ask_permission(cardigan)) }
  play(edit week, :improvise(cardigan))
  play_to(edit week, :exchange)

  tab = open_at(week)
  if asks {
    expect tab.count(css(".grievances")) == 0 and goodwill(tab) == ["Goodwill 10"]
    expect tab.texts(css("main button")) == ["Take what’s left to your big day"]
  } else {
    expect raised(tab) == ["Cardigan", "Used up on Friday", "−3 goodwill"]
    expect tab.count(css(".grievances")) == 1 and goodwill(tab) == ["Goodwill 7"]
  }
}
