// Every SVG path is checked where it's written, which covers drawings that no test shows. Those
// that are put together as the page runs are checked again as they're drawn.
import test_tabs
import ../journey { Journey }
import ../rules/item { owned_by }
import ../screens/sample_weeks { departure, play_to_the_end }
import ../screens/traveling { open_at }
import ../story/trips { Trip }
import ./path_data { is_well_formed }
import ./reading { malformed_paths_in }
import ./source_text { sources, with_holes_filled }

// The strings on a line that are given to `d` or `path`, or that begin as a path does.
fn paths_on(line: Str) -> List<Text> {
  pieces = line.split('"').list()
  var paths = List<Text>()
  for at in 1..pieces.size by 2 {
    attribute = pieces[at - 1].words().list().last() else ""
    if attribute is "d=" | "path="
        or pieces[at].bytes is ['M' | 'm', '0'..='9' | '-' | '.' | '\{', ..] {
      paths.push(pieces[at])
    }
  }

  paths
}

test paths_on {
  `<path fill="#fff" d="0 0h1"/>`             => ["0 0h1"]
  `<Cord color="red" width={3} path="h1"/>`   => ["h1"]
  `path={if is_up { "M1 2" } else { "M-1" }}` => ["M1 2", "M-1"]
  `line = "M{x} {y}"`                         => [`M{x} {y}`]
  `<h2 id="Monday">"Meeting the press"</h2>`  => []
}

test "every path in the source is well formed" {
  var checked = 0, malformed = List<Text>()
  for (file, source) in sources {
    if not file.ends_with(".stet") { continue }
    for index, line in source.lines() {
      for path in paths_on(line) {
        // One that's made of other paths is checked in its parts, and as it's drawn.
        if path.starts_with("\{") { continue }
        checked += 1

        // The spaces keep a hole's number from running into the sign or the digits beside it.
        filled = with_holes_filled(path, " 0 ")
        if not is_well_formed(filled) { malformed.push("{file}:{index + 1}") }
      }
    }
  }

  expect malformed == []
  expect checked > 300  // There are about 370, so a search that found few has gone wrong.
}

test "every path at the carousel is well formed" with test_tabs {
  var journey = Journey()
  journey.fill_up(owned_by(:you))
  journey.check_in()
  expect malformed_paths_in(open_at(journey), ".carousel > svg") == []
}

test "every path at the ending is well formed, with the whole album" with test_tabs {
  set_time_limit(120s)
  var week = departure(Trip.all[each(0..Trip.all.size)])
  play_to_the_end(edit week)
  expect malformed_paths_in(open_at(week), "main") == []
}
