import test_tabs { css }
import ./saves { departure, game_of, open_at, play, play_until }

with test_tabs

test "a double click on Mend doesn't use up the sewing kit" {
  var week = departure(:skarvoy)
  cape = try game_of(week).theirs.slot_of(:cape)
  play(edit week, :improvise(cape))
  play_until(edit week, "The northern lights")
  play(edit week, :improvise(cape))
  tab = open_at(week)
  tab.double_click("Mend (2 left)")
  expect tab.count(css("[data-pocket=cape] .mended")) == 1
  tab.click("Mend (1 left)")
  expect tab.count(css("[data-pocket=cape] .mended")) == 2
}
