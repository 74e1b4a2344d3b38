// Reads back what's drawn in the picture of an occasion. A picture is named by a CSS selector.
import test_tabs { BrowserTab, css }
import ./looks { Look }
import ./path_data { is_well_formed }

pub const on_stage = ".stage .snapshot"

// The latest photo. It's followed by the outcome, and then by a note if the item came to harm.
pub fn on_phone(tab: BrowserTab) -> Text {
  from_end = if tab.count(css(".bubble.note:last-child")) == 1 { 3 } else { 2 }
  ".bubble:nth-last-child({from_end}) .snapshot"
}

// Your week is album 1, and the stranger's is album 2. Monday is day 1.
pub fn in_album(album: Int, day: Int) -> Text {
  ".album:nth-of-type({album}) figure:nth-of-type({day}) .snapshot"
}

// The figures in a picture, apart from the traveler.
pub fn company_in(tab: BrowserTab, picture: Str) -> List<Look> {
  expect tab.count(css(picture)) == 1
  Look.all.flat_map(
    look => List.filled(tab.count(css("{picture} .company [data-look={look.name}]")), look)
  )
}

// The height of each of those figures, as a share of the traveler's. It's taken at the shoulder, so
// that a bun or a miter doesn't count.
pub fn statures(tab: BrowserTab, picture: Str) -> List<F64> {
  traveler = tab.bounding_box(css("{picture} .traveler .body"))
  tab.bounding_boxes(css("{picture} .company .body")).map(box => box.height / traveler.height)
}

// The name of the animal or the thing that's there to be tied, if there is one.
pub fn thing_in(tab: BrowserTab, picture: Str) -> Text? {
  target = css("{picture} [data-thing]")
  if tab.count(target) == 0 { none } else { tab.attribute(target, "data-thing") }
}

// The name of the thing that the string reaches, if there's a string and it does.
pub fn tied_in(tab: BrowserTab, picture: Str) -> Text? {
  if tab.count(css("{picture} .tether")) == 0 { return none }
  string = tab.bounding_box(css("{picture} .tether"))
  if string.overlaps(tab.bounding_box(css("{picture} [data-thing]"))) {
    thing_in(tab, picture)
  } else {
    none
  }
}

// Whether any person or thing is cut off by the picture's edge.
pub fn is_cropped(tab: BrowserTab, picture: Str) -> Bool {
  frame = tab.bounding_box(css(picture))
  tab.bounding_boxes(css("{picture} :is([data-look], [data-thing])")).any(
    box => box.x < frame.x
      or box.y < frame.y
      or box.x + box.width > frame.x + frame.width
      or box.y + box.height > frame.y + frame.height
  )
}

// The text of each malformed path in a part of a picture. An attribute can only be read from one
// element at a time, so this goes down through the children.
pub fn malformed_paths_in(tab: BrowserTab, part: Str) -> List<Text> {
  children = tab.count(css("{part} > *"))
  expect children > 0
  var malformed = List<Text>()
  for position in 1..=children {
    child = "{part} > :nth-child({position})"
    if tab.attribute(css(child), "d") is some(path) {
      if not is_well_formed(path) { malformed.push(path) }
    } else if tab.count(css("{child} path")) > 0 {
      malformed += malformed_paths_in(tab, child)
    }
  }

  malformed
}
