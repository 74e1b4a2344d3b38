import test_tabs { BrowserTab, css, role, wait }
import ./sample_weeks { facing }
import ./traveling { buttons, open_at, open_window }

with test_tabs

const warning = "Your changes couldn't be saved on this device."

// Loads the page again with no room to save, and makes a first press.
fn bring_up_the_warning(tab: BrowserTab) {
  tab.set_storage_full(true)
  tab.reload()
  tab.click("Throw in the rest")
  expect tab.is_visible(warning)
}

test "on a phone, a tap in the middle of Check it in works with the warning still up" {
  tab = open_window(390, 844)
  bring_up_the_warning(tab)
  box = tab.bounding_box("Check it in")
  tab.finger_down("Check it in", box.width / 2, box.height / 2)
  tab.finger_up()
  expect tab.is_visible("Take the last suitcase") and tab.is_visible(warning)
  tab.click("Dismiss")
  expect not tab.is_visible(warning)
}

// Makes each press in turn, and tries every button that's on the page before it.
fn buttons_under_the_warning(tab: BrowserTab, presses: [Str]) -> Set<Text> {
  var covered = Set<Text>()
  for press in presses {
    wait(10s)
    for button in buttons(tab).filter(it => it != css("button", text: "Dismiss")).reversed() {
      tab.focus(button)
      notice = tab.bounding_box(role(:alert))
      expect notice.y >= 0
      if tab.bounding_box(button).overlaps(notice) { covered.add(button) }
    }

    tab.click(press)
  }

  covered
}

test "in any window, the warning stays in sight and keeps you from no button" {
  set_time_limit(120s)
  (width, height) = each((320, 568), (390, 844), (768, 1024), (1280, 720))
  first_days = [
    "Check it in", "Take the last suitcase", "Start the week", "Go empty-handed",
    "Tell Ottoline how it went", "Yes, take it", "Say goodnight",
  ]
  tab = open_window(width, height)
  bring_up_the_warning(tab)
  expect buttons_under_the_warning(tab, first_days) == Set<Text>()
}

test "nor does it at the exchange, on the big day or at the ending" {
  set_time_limit(120s)
  tab = open_at(facing(:skarvoy, "Opening night"))
  (width, height) = each((390, 844), (1280, 720))
  tab.resize(width, height)
  tab.set_storage_full(true)
  tab.click("Yes, take it")
  last_days = [
    "Go and swap suitcases",
    "Take what’s left to your big day",
    "Go empty-handed",
    "Dismiss",
  ]
  expect buttons_under_the_warning(tab, last_days) == Set<Text>()
}
