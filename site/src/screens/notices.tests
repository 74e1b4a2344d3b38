import test_tabs { BrowserTab, css, open_blank_tab }

with test_tabs

const warning = "Your changes couldn't be saved on this device."

// A first visit, after the first press that can't be saved.
fn with_storage_full(width: Int, height: Int) -> BrowserTab {
  tab = open_blank_tab()
  tab.resize(width, height)
  tab.set_storage_full(true)
  tab.visit("/")
  tab.click("Throw in the rest")
  expect tab.is_visible(warning)
  tab
}

test "on a phone, a tap in the middle of Check it in works with the warning still up" {
  tab = with_storage_full(390, 844)
  box = tab.bounding_box("Check it in")
  tab.finger_down("Check it in", box.width / 2, box.height / 2)
  tab.finger_up()
  expect tab.is_visible("Take the last suitcase") and tab.is_visible(warning)
  tab.click("Dismiss")
  expect not tab.is_visible(warning)
}
