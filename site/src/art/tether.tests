import test_tabs { BoundingBox, BrowserTab, css, open_blank_tab }
import ../journey { Journey }
import ../rules/item { Item, owned_by }
import ../rules/occasion { Verdict }
import ../rules/suitcase { capacity }
import ../screens/sample_weeks { departure, facing, game_of, play, play_until }
import ../screens/traveling { show }
import ../story/trips { Trip }
import ./reading { malformed_paths_in, on_stage }

with test_tabs

// What needs tying, going by the words of each occasion.
table loose_thing(title: Str) -> Str {
  "Forty yards of bunting"   => "flags"
  "The reindeer is loose"    => "reindeer"
  "The swan"                 => "swan"
  "The donkey comes with it" => "donkey"
  "The bell rope"            => "bell"
  "Grandpa’s tomatoes"       => "tomatoes"
  "The question"             => "hand"
  "The foghorn"              => "foghorn"
  "A sheep on a ledge"       => "sheep"
  "Building a trap"          => "trap"
  else                       => panic("say what needs tying in {title}")
}

fn boxes(tab: BrowserTab, part: Str) -> List<BoundingBox> {
  target = css("{on_stage} {part}")
  if tab.count(target) == 0 { [] } else { tab.bounding_boxes(target) }
}

// The face, with the neck and the tops of the shoulders.
fn head_and_neck(face: BoundingBox) -> BoundingBox {
  BoundingBox {
    ..face,
    x: face.x - face.width * 0.2,
    width: face.width * 1.4,
    height: face.height * 1.5,
  }
}

// Says what's wrong with the picture on the stage. The verdict is none if no string has been used.
fn fault_in(tab: BrowserTab, title: Str, verdict: Verdict?) -> Str? {
  strings = boxes(tab, ".tether")
  held = boxes(tab, "[data-item]")
  for face in boxes(tab, ".company .face") {
    if (strings + held).any(box => box.overlaps(head_and_neck(face))) {
      return "runs the string to somebody's neck"
    }
  }

  [thing] = boxes(tab, "[data-thing={loose_thing(title)}]") else return "has nothing to tie"
  if verdict is none and not strings.is_empty() { return "has a string too many" }
  if not strings.is_empty() and malformed_paths_in(tab, "{on_stage} .tether") != [] {
    return "has a string whose path is malformed"
  }

  if verdict is none or verdict == :disaster { return none }

  // Everything that needs tying is to the right of the traveler.
  [string] = strings else return "has no string"
  if not string.overlaps(thing) { return "has a string that doesn't reach" }
  if title == "The question" {
    if max(string.width, string.height) > 2.5 * thing.width { return "has more than a small loop" }
  } else if not string.overlaps(held[0]) or string.x + string.width > thing.x + thing.width {
    return "has a string that doesn't run from the hand to the thing"
  }

  none
}

// The week just before you try this item, and just after. A story makes the best ones triumph.
fn your_attempt(trip: Trip, title: Str, choice: Item?) -> (Journey, Journey) {
  var week = facing(trip, title)
  before = copy week
  if choice is some(item) {
    slot = game_of(week).theirs.slot_of(item) else panic("that isn't theirs")
    if item.string >= 4 { play(edit week, :ask_about(slot)) }
    play(edit week, :improvise(slot))
  } else {
    play(edit week, :go_without)
  }

  (before, week)
}

// The same for the stranger, who is forbidden everything else.
fn their_attempt(trip: Trip, title: Str, choice: Item?) -> (Journey, Journey) {
  first = choice else Item.kite
  var week = departure(trip, [first] + owned_by(:you).filter(item => item != first)[..capacity - 1])
  for slot in 0..capacity { play(edit week, :forbid(slot)) }
  play_until(edit week, title)
  if choice is not none { play(edit week, :allow(0)) }
  before = copy week
  play(edit week, if choice is none { :wish_luck } else { :lend(0) })
  (before, week)
}

// Tries each of a trip's occasions for string with empty hands, and with every item that could do.
fn faults_in(trip: Trip) -> Set<Text> {
  var faults = Set<Text>()
  tab = open_blank_tab()
  plan = trips.schedule(trip)
  for occasion in plan.yours[..] + plan.theirs + [plan.big_day] {
    if occasion.need != :string { continue }
    title = occasion.title
    is_theirs = plan.theirs.has(occasion)
    items = owned_by(if is_theirs { :you } else { trip.stranger }).filter(item => item.string > 0)
    var verdicts = Set<Verdict>()
    for choice in [none] + items.map(item => some(item)) {
      (before, after) = if is_theirs {
        their_attempt(trip, title, choice)
      } else {
        your_attempt(trip, title, choice)
      }

      if choice is none or choice == items.first() {
        show(tab, before)
        if fault_in(tab, title, none) is some(fault) { faults.add("{title} {fault}") }
      }

      game = game_of(after)
      scenes = if is_theirs { game.their_scenes } else { game.your_scenes }
      verdict = choice.map(_ => scenes[scenes.size - 1].verdict)
      if verdict is some(how) { verdicts.add(how) }
      show(tab, after)
      if fault_in(tab, title, verdict) is some(fault) { faults.add("{title} {fault}") }
    }

    expect verdicts.size == Verdict.all.size
  }

  faults
}

test "in Skarvøy the string reaches what needs tying, whatever the item" {
  set_time_limit(5m)
  expect faults_in(:skarvoy) == Set<Text>()
}

test "in Santa Ilda the string reaches what needs tying, whatever the item" {
  set_time_limit(5m)
  expect faults_in(:santa_ilda) == Set<Text>()
}

test "in St Orran the string reaches what needs tying, whatever the item" {
  set_time_limit(5m)
  expect faults_in(:st_orran) == Set<Text>()
}
