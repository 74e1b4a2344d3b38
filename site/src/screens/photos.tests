import test_tabs { BrowserTab, css, wait }
import ../art/reading { on_phone }
import ../story/trips
import ./sample_weeks { facing }
import ./traveling { open_at, pick, reply }

with test_tabs

// A photo that's squeezed out of shape would be cropped, or have bare edges.
fn photos_fit(tab: BrowserTab) -> Bool {
  wait(1s)  // A message grows as it appears.
  thread = tab.bounding_box(css(".thread"))
  photos = tab.bounding_boxes(css(".thread .snapshot"))
  not photos.is_empty()
    and photos.all(
      photo => photo.height <= thread.height
        and photo.width <= thread.width
        and (photo.height - 0.7 * photo.width).abs() < 1.0
    )
}

test "at 700 by 900, each of Bea's photos fits in the thread" {
  tab = open_at(facing(:st_orran, "The first watch"))
  tab.resize(700, 900)
  expect tab.count(css(".thread .snapshot")) == 7 and photos_fit(tab)
}

test "at 700 by 900, the messages that follow a photo don't push it out of view" {
  set_time_limit(120s)
  tab = open_at(facing(:st_orran, trips.schedule(:st_orran).theirs[each(0..7)].title))
  tab.resize(700, 900)
  tab.click("Yes, take it")
  wait(10s)
  expect tab.bounding_box(css(on_phone(tab))).y >= tab.bounding_box(css(".thread")).y
}

// The replies take their room from the thread, and the form for a story takes the most.
test "in any window, and whatever replies are on offer, a whole photo fits in the thread" {
  set_time_limit(120s)
  tab = open_at(facing(:st_orran, "The Commissioners"))
  pick(tab, "gown")
  var too_tall = List<Text>()
  for press in [
    "Ask its story",
    "Use it without asking",
    "Own up",
    "Tell its story (+1)",
    "Send",
    "Yes, take it",
  ] {
    reply(tab, press)
    wait(10s)
    for width in [320, 480, 640, 700, 980, 981, 1920] {
      tab.resize(width, 400)
      if not photos_fit(tab) { too_tall.push("{press} at {width}") }
    }
  }

  expect too_tall == []
}
