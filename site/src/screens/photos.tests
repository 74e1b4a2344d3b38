import test_tabs { BrowserTab, css, wait }
import ./saves { facing, open_at }
import ./traveling { pick, reply }

with test_tabs

// A photo that's squeezed out of shape would be cropped, or have bare edges.
fn photos_fit(tab: BrowserTab) -> Bool {
  wait(1s)  // A message grows as it appears.
  thread = tab.bounding_box(css(".thread"))
  photos = tab.bounding_boxes(css(".thread .snapshot"))
  not photos.is_empty()
    and photos.all(
      photo => photo.height <= thread.height
        and photo.width <= thread.width
        and (photo.height - 0.7 * photo.width).abs() < 1.0
    )
}

test "at 700 by 900, each of Bea's photos fits in the thread" {
  tab = open_at(facing(:st_orran, "The first watch"))
  tab.resize(700, 900)
  expect tab.count(css(".thread .snapshot")) == 7 and photos_fit(tab)
}

// The replies take their room from the thread, and the form for a story takes the most.
test "in any window, and whatever replies are on offer, a whole photo fits in the thread" {
  set_time_limit(120s)
  tab = open_at(facing(:st_orran, "The Commissioners"))
  pick(tab, "gown")
  var too_tall = List<Text>()
  for press in [
    "Ask its story",
    "Use it without asking",
    "Own up",
    "Tell its story (+1)",
    "Send",
    "Yes, take it",
  ] {
    reply(tab, press)
    wait(10s)
    for width in [320, 480, 640, 700, 980, 981, 1920] {
      tab.resize(width, 400)
      if not photos_fit(tab) { too_tall.push("{press} at {width}") }
    }
  }

  expect too_tall == []
}
