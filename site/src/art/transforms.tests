// A browser ignores the whole of a malformed transform, and a page test doesn't hear of it. So each
// is checked where it's written, which covers drawings that no test shows, and again as it's drawn.
import test_tabs { BrowserTab, css }
import ../rules/game { Phase }
import ../screens/sample_weeks { first_turn }
import ../screens/traveling { open_at }
import ../story/trips { Trip }
import ./path_data { after_number, blanks }
import ./source_text { sources, with_holes_filled }

table takes(function: Str, numbers: Int) -> Bool {
  "translate" or "scale" | 1 or 2 => true
  "rotate"               | 1 or 3 => true
  "skewX" or "skewY"     | 1      => true
  "matrix"               | 6      => true
  _                      | _      => false
}

// The grammar is in SVG 1.1, section 7.6. Unlike CSS, it has no units.
fn is_transform(text: Str) -> Bool {
  (function, some(opened)) = text.cut('(') else return false
  (numbers, some(rest)) = opened.cut(')') else return false
  count = count_numbers(numbers.trim()) else return false
  takes(function.trim(), count)
    and (rest.is_blank() or is_transform(rest.trim().strip_prefix(",") else rest))
}

fn count_numbers(text: [u8]) -> Int? {
  rest = text[text.skip(try after_number(text, 0), blanks)..]
  if rest.is_empty() { return 1 }
  1 + try count_numbers((rest.strip_prefix(",") else rest).trim())
}

test is_transform {
  "rotate(70)"                        => true
  " translate( 1 , -2.5 ) scale(.5) " => true
  "rotate(1e1 0 6),skewX(3)"          => true
  "matrix(1 0 0 1 0 0)"               => true
  ""                                  => false
  "rotate(70deg)"                     => false
  "translate(1 2) rotate(70deg)"      => false
  "translate(1px 2px)"                => false
  "scale(50%)"                        => false
  "scale()"                           => false
  "scale(1,)"                         => false
  "scale(NaN)"                        => false
  "rotate(1 2)"                       => false
  "translate(1 2 3)"                  => false
  "translateX(1)"                     => false
  "Rotate(1)"                         => false
  "rotate(1"                          => false
  "rotate(1))"                        => false
  "rotate(1),"                        => false
  "rotate(1); scale(2)"               => false
}

// A transform has to be written as a string, with holes for its numbers, or it couldn't be checked.
test "every transform in the source is well formed" {
  var checked = 0, malformed = List<Text>()
  for (file, source) in sources {
    if not file.ends_with(".stet") { continue }
    for index, line in source.lines() {
      for value in line.replace("Transform=", "transform=").split_text("transform=").list()[1..] {
        checked += 1
        if not (value.strip_prefix(`"`) is some(quoted)
            and is_transform(with_holes_filled(quoted.cut('"').0, "0"))) {
          malformed.push("{file}:{index + 1}")
        }
      }
    }
  }

  expect malformed == []
  expect checked > 15  // There are about 20, so a search that found few has gone wrong.
}

// An attribute can only be read from one element at a time, so this goes down through the children.
fn transforms_in(tab: BrowserTab, part: Str) -> List<Text> {
  wanted = ":is([transform], :has([transform]))"
  var found = List<Text>()
  if tab.attribute(css(part), "transform") is some(own) { found.push(own) }
  for position in 1..=tab.count(css("{part} > {wanted}")) {
    found += transforms_in(tab, "{part} > :nth-child({position} of {wanted})")
  }

  found
}

test "every transform is well formed on the first night, at the exchange and in the album"
    with test_tabs {
  set_time_limit(120s)
  week = first_turn(Trip.all[each(0..Trip.all.size)], each(Phase.ground_rules, :exchange, :ending))
  drawn = transforms_in(open_at(week), "main")
  expect not drawn.is_empty()
  expect drawn.filter(transform => not is_transform(transform)) == []
}
