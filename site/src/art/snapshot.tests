import test_tabs { BrowserTab, css, wait }
import ../screens/saves { facing, open_at, play_to_the_end, show }
import ./figure { Look }

with test_tabs

const on_stage = ".stage .snapshot"
const on_phone = ".bubble:nth-last-child(2) .snapshot"

// Your week is album 1, and the stranger's is album 2. Monday is day 1.
fn in_album(album: Int, day: Int) -> Text {
  ".album:nth-of-type({album}) figure:nth-of-type({day}) .snapshot"
}

// The figures in a picture, apart from the traveler.
fn company_in(tab: BrowserTab, picture: Str) -> List<Look> {
  expect tab.count(css(picture)) == 1
  Look.all.flat_map(
    look => List.filled(tab.count(css("{picture} .company [data-look={look.name}]")), look)
  )
}

// The height of the one figure that's with the traveler, as a share of the traveler's.
fn stature(tab: BrowserTab, picture: Str) -> F64 {
  tab.bounding_box(css("{picture} .company [data-look]")).height
    / tab.bounding_box(css("{picture} .traveler [data-look]")).height
}

test "Dev proposes to a grown woman who is in nobody else's picture" {
  var week = facing(:santa_ilda, "The question")
  tab = open_at(week)
  tab.click("Yes, take it")
  wait(10s)
  expect tab.texts(css(".stage .stamp")) == ["A triumph"]
  expect tab.count(css("{on_stage} [data-item=ukulele]")) == 1
  [ines] = company_in(tab, on_stage) else panic("Inês should be alone with Dev")
  expect company_in(tab, on_phone) == [ines]

  play_to_the_end(edit week)
  show(tab, week)
  expect company_in(tab, in_album(2, 7)) == [ines]
  expect tab.count(css(".album [data-look={ines.name}]")) == 1
  expect stature(tab, in_album(2, 7)) > 0.9

  // The winner of the school race is still a child.
  expect stature(tab, in_album(1, 6)) < 0.8
}
