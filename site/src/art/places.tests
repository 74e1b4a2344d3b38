import test_tabs { BrowserTab, css }
import ../screens/saves { departure, facing, open_at, play_to_the_end, show }
import ./reading { in_album, on_stage }

with test_tabs

// The sky is the last sheet that's painted over the whole backdrop.
fn is_night(tab: BrowserTab, picture: Str) -> Bool {
  sheet = `rect[height="685"]`
  color = tab.attribute(css("{picture} :nth-last-child(1 of {sheet})"), "fill")
    else panic("the sky has a color")
  [1, 3, 5].all(at => color[at] < '6')
}

fn shows(tab: BrowserTab, picture: Str, part: Str) -> Bool {
  tab.count(css("{picture} .{part}")) > 0
}

fn setting(tab: BrowserTab, picture: Str) -> Text {
  parts = ["lighthouse", "sleet"].filter(part => shows(tab, picture, part))
  "{if is_night(tab, picture) { "night" } else { "day" }}: {parts.join(", ")}"
}

test "the power cut and the first watch are at the lighthouse by night, and the foghorn by day" {
  (title, day, expected) = each(
    ("The first watch", 8, "night: lighthouse"),
    ("The power cut", 6, "night: lighthouse, sleet"),
    ("The foghorn", 4, "day: lighthouse"),
  )
  var week = facing(:st_orran, title)
  tab = open_at(week)
  expect setting(tab, on_stage) == expected
  play_to_the_end(edit week)
  show(tab, week)
  expect setting(tab, in_album(1, day)) == expected
}
