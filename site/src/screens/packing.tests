import test_tabs { BoundingBox, BrowserTab, css, open_tab }
import ../rules/item { owned_by }
import ../story/trips { Trip }
import ./traveling { open_window }

with test_tabs

test "twelve things go in, and the thirteenth has to wait for room" {
  tab = open_tab("/")
  expect tab.is_visible("0 of 12")
  tab.click(css(".shelved[data-item=kite]"))
  tab.click("Throw in the rest")
  expect tab.is_visible("12 of 12")
  expect tab.count(css(".shelved[aria-pressed=true]")) == 12

  spare = try tab.attribute(css(".shelved:nth-child(1 of [aria-pressed=false])"), "data-item")
  tab.click(css(".shelved[data-item={spare}]"))
  expect tab.is_visible("It won’t shut with thirteen. Take something out first.")
  expect tab.count(css(".case [data-item={spare}]")) == 0

  tab.click("Take out the kite")
  tab.click(css(".shelved[data-item={spare}]"))
  tab.reload()
  expect tab.count(css(".case [data-item={spare}]")) == 1
  expect tab.count(css(".case [data-item=kite]")) == 0
}

test "the wardrobe shows what each thing is good for" {
  tab = open_tab("/")
  expect tab.texts(css("[data-item=brogues] .score")) == ["Warmth 1", "Dignity 4", "String 4"]
  expect tab.count(css(".shelved .dear")) == 4
}

test "the itinerary follows the ticket" {
  tab = open_tab("/")
  tab.click("Fly to St Orran")
  expect tab.is_visible("Your week in St Orran")
  expect tab.texts(css(".itinerary .score")) == [
    "Warmth 4", "Dignity 5", "Gift 5", "String 4", "String 5", "Warmth 5", "Dignity 6", "Warmth 5",
  ]
}

test "only a full suitcase can be checked in, and then it's out of your hands" {
  tab = open_tab("/")
  expect tab.is_disabled("Check it in")
  tab.click("Fly to Santa Ilda")
  tab.click("Throw in the rest")
  tab.click("Check it in")
  tab.reload()
  expect tab.is_visible("Welcome to Santa Ilda") and tab.is_visible("Take the last suitcase")
}

test "the dental floss isn't behind the suitcase when you tab to it" {
  tab = open_window(768, 1024)
  floss = css(".shelved[data-item=floss]")
  for _ in 0..22 { tab.press("tab") }
  expect tab.is_focused(floss)
  expect not tab.bounding_box(floss).overlaps(tab.bounding_box(css(".to-pack")))
}

// The focused button and its ring are inside the window, and under nothing that sticks to its edge.
fn is_focus_in_view(tab: BrowserTab, window_height: Int) -> Bool {
  box = tab.bounding_box(css(":focus"))
  ringed = BoundingBox { ..box, y: box.y - 4, height: box.height + 8 }
  ringed.y >= 0
    and ringed.y + ringed.height <= F64(window_height)
    and [css(".to-pack"), css(".notices")].all(
      strip => tab.count(strip) == 0 or not ringed.overlaps(tab.bounding_box(strip))
    )
}

// Tabs from the first ticket to the last thing, and back again.
fn hidden_when_focused(tab: BrowserTab, window_height: Int) -> List<Text> {
  stops = Trip.all.map(trip => "Fly to {trip.town}")
    + owned_by(:you).map(thing => css(".shelved[data-item={thing.name}]"))
  var hidden = List<Text>()
  tab.focus(css("#title"))
  for (key, route) in [("tab", stops), ("shift+tab", stops[..stops.size - 1].reversed())] {
    for stop in route {
      tab.press(key)
      expect tab.is_focused(stop)
      if not is_focus_in_view(tab, window_height) { hidden.push(tab.name_of(stop)) }
    }
  }

  hidden
}

test "in any window, each ticket and thing is in view while it has the focus, forward or back" {
  set_time_limit(120s)
  (width, height) = each(
    (320, 568),
    (360, 740),
    (390, 844),
    (768, 1024),
    (800, 600),
    (640, 360),
    (860, 700),
    (861, 700),
    (1280, 720),
  )
  expect hidden_when_focused(open_window(width, height), height) == []
}

test "and so it is with a full suitcase, under the warning that it can't be saved" {
  set_time_limit(120s)
  (width, height) = each((360, 740), (800, 600))
  tab = open_window(width, height)
  tab.set_storage_full(true)
  tab.click("Throw in the rest")
  expect tab.is_visible(css(".notices")) and hidden_when_focused(tab, height) == []
}
