import test_tabs { BrowserTab, css, wait }
import ./saves { facing, open_at }

with test_tabs

// A photo that's squeezed out of shape would be cropped, or have bare edges.
fn photos_fit(tab: BrowserTab) -> Bool {
  wait(1s)  // A message grows as it appears.
  thread = tab.bounding_box(css(".thread"))
  photos = tab.bounding_boxes(css(".thread .snapshot"))
  not photos.is_empty()
    and photos.all(
      photo => photo.height <= thread.height
        and photo.width <= thread.width
        and (photo.height - 0.7 * photo.width).abs() < 1.0
    )
}

test "at 700 by 900, each of Bea's photos fits in the thread" {
  tab = open_at(facing(:st_orran, "The first watch"))
  tab.resize(700, 900)
  expect tab.count(css(".thread .snapshot")) == 7 and photos_fit(tab)
}
