import test_tabs { BrowserTab, css, wait }
import ../journey { Journey }
import ../rules/game { Weekday }
import ../rules/suitcase { Slot }
import ../story/trips { Trip }
import ./sample_weeks { departure, facing, game_of, packing_list }
import ./traveling { open_at, open_window, pick, press_on_tag, saved_in, skip_to, stamps }

with test_tabs

// Wednesday in Skarvøy, in a phone's window.
fn asked_for_the_watch() -> BrowserTab {
  tab = open_window(390, 844, week: facing(:skarvoy, "The conductor"))
  expect tab.is_visible("Goodwill 6")
  tab
}

fn offer(tab: BrowserTab) -> List<Text> { tab.texts(css(".replies .offer")) }

fn is_in_sight(tab: BrowserTab, target: Str, window_height: Int) -> Bool {
  box = tab.bounding_box(target)
  box.y >= 0 and box.y + box.height <= F64(window_height) + 0.5
}

test "after two suggestions are turned down, the phone still says that a yes gives away the watch" {
  tab = asked_for_the_watch()
  for name in ["kite", "floss"] { press_on_tag(tab, name, "Suggest this instead") }
  if each(false, true) {
    tab.reload()
    tab.focus("Yes, take it")
  }

  expect offer(tab) == ["A yes gives away your wind-up watch, which won’t come back."]
  expect is_in_sight(tab, css(".offer"), 844) and is_in_sight(tab, "Yes, take it", 844)
  tab.click("Yes, take it")
  expect stamps(tab, "watch") == ["Given away"] and tab.is_visible("Goodwill 8")
}

test "the phone names the whisky that she took up, whatever has been said since" {
  tab = asked_for_the_watch()
  for name in ["whisky", "floss"] { press_on_tag(tab, name, "Suggest this instead") }
  press_on_tag(tab, "kite", "Forbid it")
  expect offer(tab) == ["A yes gives away your whisky, which won’t come back."]
  tab.click("Yes, take it")
  expect stamps(tab, "whisky") == ["Given away"] and stamps(tab, "watch") == []
  expect tab.is_visible("Goodwill 7")
}

test "your replies give the cost of a liberty, and then say if a yes lends a thing or uses it up" {
  tab = open_at(departure(:skarvoy))
  press_on_tag(tab, "kaftan", "Use it without asking")
  expect tab.texts(css(".replies p"))
    == ["Owning up costs nothing. Keeping quiet costs 2 at the exchange."]
  tab.click("Own up")
  expect tab.is_visible("Goodwill 4") and offer(tab) == ["A yes lends your good suit."]
  skip_to(tab, "The swan")
  expect offer(tab) == ["A yes uses up your kite, which won’t come back."]
}

// Whatever you can do while they wait, short of saying yes.
type Dithering = suggest(Slot) | forbid(Slot) | allow(Slot) | refuse | tell_its_story

fn dither(edit week: Journey, step: Dithering) {
  wanted = game_of(week).wanted() else return
  week.play(match step {
    :suggest(slot) => :suggest(slot)
    :forbid(slot) => :forbid(slot)
    :allow(slot) => :allow(slot)
    :refuse => :forbid(wanted)
    :tell_its_story => :explain(wanted, "It’s a long story.")
  })
}

// What a yes hands over is found by saying yes.
test "whenever you can say yes, your replies name what goes, and say if it won't come back" (
  trip: Trip,
  day: Weekday,
  steps: List<Dithering>,
) {
  set_time_limit(120s)
  var week = facing(trip, trips.schedule(trip).theirs[day].title)
  for step in steps { dither(edit week, step) }
  tab = open_at(week)
  said = tab.texts(css(".replies")).join(" ")
  named = packing_list.filter(thing => said.contains(thing.noun))
  if game_of(week).wanted() is none {
    expect named == [] and not tab.is_visible("Yes, take it")
    return
  }

  tab.click("Yes, take it")
  handed_over = try game_of(try saved_in(tab)).their_scenes[day].thing
  expect named == [handed_over.item]
  expect said.contains("won’t come back") == handed_over.is_gone()
}

test "in any window, those words are in sight with the yes, after a suggestion or a no" {
  set_time_limit(120s)
  (width, height) = each((320, 568), (640, 360), (768, 1024), (1280, 720))
  tab = open_at(facing(:skarvoy, "The conductor"))
  tab.resize(width, height)
  pick(tab, "floss")
  for button in ["Suggest this instead", "No, not that"] {
    tab.click(button)
    wait(10s)
    expect is_in_sight(tab, css(".offer"), height) and is_in_sight(tab, "Yes, take it", height)
  }
}
