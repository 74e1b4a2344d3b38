import test_tabs { css }
import ./saves { departure, open_at }

with test_tabs

test "with a keyboard alone, you can read what each day holds and what each sign means" {
  tab = open_at(departure(:skarvoy))
  tab.press_in("How it works", "enter")
  expect tab.has_text(css("dialog"), "The reindeer is loose")
  expect tab.texts(css("dialog .legend li"))[..4] == ["Warmth", "Dignity", "Gift", "String"]
}
