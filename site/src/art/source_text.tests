// The page's own source, for the tests that check a drawing where it's written.

pub const sources: [(Str, Str)] = embed "../"

// Puts `filling` in each of a string's holes, which may have braces of their own.
pub fn with_holes_filled(written: Str, filling: Str) -> Text {
  var filled = "", depth = 0
  for letter in written.chars {
    if depth == 0 {
      if letter == '\{' { filled.add(filling) } else { filled.push_char(letter) }
    }

    if letter == '\{' { depth += 1 }
    if letter == '}' { depth -= 1 }
  }

  filled
}

expect with_holes_filled(`scale({if a { -1 } else { 1 }} {b}px)`, "0") == "scale(0 0px)"
