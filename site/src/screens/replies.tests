import test_tabs { BrowserTab, css, open_blank_tab, wait }
import ./saves { facing, show }
import ./traveling { pick }

with test_tabs

// Wednesday in Skarvøy, where Ottoline is asking for the watch.
fn on_a_phone() -> BrowserTab {
  tab = open_blank_tab()
  tab.resize(390, 844)
  show(tab, facing(:skarvoy, "The conductor"))
  expect tab.is_visible("Goodwill 6")
  tab
}

fn press_on_tag(tab: BrowserTab, name: Str, button: Str) {
  pick(tab, name)
  tab.click(button)
  wait(10s)
}

fn offer(tab: BrowserTab) -> List<Text> { tab.texts(css(".replies .offer")) }

fn is_in_sight(tab: BrowserTab, target: Str, window_height: Int) -> Bool {
  box = tab.bounding_box(target)
  box.y >= 0 and box.y + box.height <= F64(window_height) + 0.5
}

fn stamps(tab: BrowserTab, name: Str) -> List<Text> {
  tab.texts(css("[data-pocket={name}] .stamp"))
}

test "after two suggestions are turned down, the phone still says that a yes gives away the watch" {
  tab = on_a_phone()
  for name in ["kite", "floss"] { press_on_tag(tab, name, "Suggest this instead") }
  if each(false, true) {
    tab.reload()
    tab.focus("Yes, take it")
  }

  expect offer(tab) == ["A yes gives away your wind-up watch, which won’t come back."]
  expect is_in_sight(tab, css(".offer"), 844) and is_in_sight(tab, "Yes, take it", 844)
  tab.click("Yes, take it")
  expect stamps(tab, "watch") == ["Given away"] and tab.is_visible("Goodwill 8")
}

test "the phone names the whisky that she took up, whatever has been said since" {
  tab = on_a_phone()
  for name in ["whisky", "floss"] { press_on_tag(tab, name, "Suggest this instead") }
  press_on_tag(tab, "kite", "Forbid it")
  expect offer(tab) == ["A yes gives away your whisky, which won’t come back."]
  tab.click("Yes, take it")
  expect stamps(tab, "whisky") == ["Given away"] and stamps(tab, "watch") == []
  expect tab.is_visible("Goodwill 7")
}
