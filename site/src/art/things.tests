import test_tabs { BoundingBox, BrowserTab, css }
import ../screens/sample_weeks { facing, game_of, hard_week, play_to_the_end, with_marked_waders }
import ../screens/traveling { open_at, pick }
import ../story/trips { Trip }
import ./reading { in_album, on_stage }

with test_tabs

// How many marks in a picture have their middle on some part of its item.
fn marks_on_the_item(tab: BrowserTab, picture: Str) -> Int {
  if tab.count(css("{picture} .mark")) == 0 { return 0 }
  parts = tab.bounding_boxes(css("{picture} [data-item] > :not(:has(.mark), .mark)"))
  tab.bounding_boxes(css("{picture} [data-item] .mark")).count(mark => {
    middle = BoundingBox {
      x: mark.x + mark.width / 2.0,
      y: mark.y + mark.height / 2.0,
      width: 1.0,
      height: 1.0,
    }

    parts.any(part => part.overlaps(middle))
  })
}

test "the stain and the tear are both drawn on the waders" {
  tab = open_at(with_marked_waders())
  pick(tab, "waders")
  expect marks_on_the_item(tab, "[data-pocket=waders]") == 2
  expect marks_on_the_item(tab, on_stage) == 2
}

test "Bea's cocoa lands on the suit, and not on the wall" {
  tab = open_at(facing(:st_orran, "The funding committee"))
  tab.click("Yes, take it")
  expect marks_on_the_item(tab, on_stage) == 1
}

test "in the album of a hard week, each item has on it every mark that it had by then" {
  set_time_limit(120s)
  var week = hard_week(Trip.all[each(0..Trip.all.size)], :big_day)
  play_to_the_end(edit week)
  tab = open_at(week)
  for album, scenes in [game_of(week).your_scenes, game_of(week).their_scenes] {
    for day, scene in scenes {
      thing = scene.thing else continue
      expect marks_on_the_item(tab, in_album(album + 1, day + 1)) == thing.marks().size
    }
  }
}
