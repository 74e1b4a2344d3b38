import test_tabs { BrowserTab, css }
import ../rules/occasion { Occasion }
import ../screens/sample_weeks { departure, facing, game_of, play_to_the_end }
import ../screens/traveling { open_at, show }
import ../story/trips { Trip }
import ./reading { in_album, on_stage }

with test_tabs

// The sky is the last sheet that's painted over the whole backdrop.
fn is_night(tab: BrowserTab, picture: Str) -> Bool {
  sheet = `rect[height="685"]`
  color = tab.attribute(css("{picture} :nth-last-child(1 of {sheet})"), "fill")
    else panic("the sky has a color")
  [1, 3, 5].all(at => color[at] < '6')
}

fn shows(tab: BrowserTab, picture: Str, part: Str) -> Bool {
  tab.count(css("{picture} .{part}")) > 0
}

fn setting(tab: BrowserTab, picture: Str) -> Text {
  parts = ["lighthouse", "sleet"].filter(part => shows(tab, picture, part))
  "{if is_night(tab, picture) { "night" } else { "day" }}: {parts.join(", ")}"
}

test "the power cut and the first watch are at the lighthouse by night, and the foghorn by day" {
  (title, day, expected) = each(
    ("The first watch", 8, "night: lighthouse"),
    ("The power cut", 6, "night: lighthouse, sleet"),
    ("The foghorn", 4, "day: lighthouse"),
  )
  var week = facing(:st_orran, title)
  tab = open_at(week)
  expect setting(tab, on_stage) == expected
  play_to_the_end(edit week)
  show(tab, week)
  expect setting(tab, in_album(1, day)) == expected
}

fn mentions(occasion: Occasion, phrases: [Str]) -> Bool {
  phrases.any(phrase => "{occasion.title}. {occasion.setup}".contains(phrase))
}

// Backdrops are shared, so one only has to show what its words insist on.
fn fits_its_words(tab: BrowserTab, picture: Str, occasion: Occasion) -> Bool {
  is_out_at_night = mentions(occasion, [" night", "until morning", "northern lights"])
    and occasion.place != :theater
  (is_night(tab, picture) or not is_out_at_night)
    and (shows(tab, picture, "lighthouse")
      or not mentions(occasion, ["the light ", "tower", "gallery", "foghorn"]))
    and shows(tab, picture, "sleet") == mentions(occasion, ["sleet"])
}

test "wherever an occasion's words have night, the lighthouse or sleet, so does its picture" {
  set_time_limit(120s)
  var week = departure(Trip.all[each(0..Trip.all.size)])
  play_to_the_end(edit week)
  tab = open_at(week)
  var misdrawn = List<Text>()
  for album, scenes in [game_of(week).your_scenes, game_of(week).their_scenes] {
    for day, scene in scenes {
      if not fits_its_words(tab, in_album(album + 1, day + 1), scene.occasion) {
        misdrawn.push(scene.occasion.title)
      }
    }
  }

  expect misdrawn == []
}
