import test_tabs { BrowserTab, css, wait }
import ../journey { Journey }
import ../rules/game { Game, Phase }
import ./sample_weeks {
  arrival, departure, facing, first_turn, game_of, packing_list, play, play_until,
}
import ./traveling {
  buttons, open_at, open_window, pick, reply, request, saved_in, show_with_a_tag,
}

with test_tabs

// Friday night, with a tear and a stain on the cape.
fn with_two_marks() -> Journey {
  var week = departure(:skarvoy)
  cape = game_of(week).theirs.slot_of(:cape) else panic("Ottoline has a cape")
  play(edit week, :improvise(cape))
  play_until(edit week, "The northern lights")
  play(edit week, :improvise(cape))
  week
}

test "a double click on Mend doesn't use up the sewing kit" {
  tab = open_at(with_two_marks())
  tab.double_click("Mend Monday’s tear")
  expect tab.count(css("[data-pocket=cape] .mended")) == 1
  tab.click("Mend Friday’s cocoa stain")
  expect tab.count(css("[data-pocket=cape] .mended")) == 2
}

// `depth` is how far down the button the pointer is, from 0 to 1.
fn double_click_at(tab: BrowserTab, button: Str, depth: F64) {
  box = tab.bounding_box(button)
  tab.point_at(button, box.width / 2, box.height * depth)
  tab.double_click(button)
}

// The second tap goes to the same place on the screen, or `drift` pixels to its right.
fn double_tap_at(tab: BrowserTab, button: Str, depth: F64, drift: F64 = 0.0) {
  (x, y) = (tab.bounding_box(button).width / 2, tab.bounding_box(button).height * depth)
  tab.point_at(button, x, y)
  box = tab.bounding_box(button)
  tab.finger_down(button, x, y)
  tab.finger_up()
  surface = css(if tab.count(css("dialog[open]")) == 0 { "html" } else { "dialog[open]" })
  corner = tab.bounding_box(surface)
  tab.finger_down(surface, box.x + x + drift - corner.x, box.y + y - corner.y)
  tab.finger_up()
}

fn is_forbidden(tab: BrowserTab, name: Str) -> Bool {
  tab.count(css("[data-pocket={name}] .ban")) == 1
}

test "a double click low on Forbid it forbids the suit, until a separate press allows it" {
  changes_mind = each(false, true)
  tab = open_at(arrival(:skarvoy))
  tab.resize(1280, 720)
  tab.click("Forbid something first")
  pick(tab, "suit")
  double_click_at(tab, "Forbid it", 0.875)
  expect is_forbidden(tab, "suit")
  wait(1s)
  if changes_mind { tab.click("Allow it") }
  wait(10s)
  expect tab.has_text(css(".thread"), "On second thought") == changes_mind

  tab.click("Start the week")
  tab.click("Go empty-handed")
  reply(tab, "Tell Ottoline how it went")
  wanted = if changes_mind { "good suit" } else { "wind-up watch" }
  expect request(tab).starts_with("Ottoline wants your {wanted}. ")
}

test "a double click on Forbid it at the foot of the window forbids the watch" {
  tab = open_at(facing(:skarvoy, "The conductor"))
  tab.resize(768, 1024)
  box = tab.bounding_box("Forbid it")
  tab.scroll_by(css(".stage"), 0.0, box.y + box.height - 1024)
  double_click_at(tab, "Forbid it", each(0.5, 0.875))
  expect is_forbidden(tab, "watch") and request(tab).starts_with("Ottoline wants your whisky. ")
}

test "a double tap on Allow it allows the whisky, until a separate tap forbids it" {
  var week = facing(:skarvoy, "The conductor")
  play(edit week, :forbid(try game_of(week).yours.slot_of(:whisky)))
  tab = open_window(390, 844, week: week, has_touch_screen: true)
  pick(tab, "whisky")
  wait(1s)
  double_tap_at(tab, "Allow it", 0.5, drift: each(0.0, 40.0))
  expect not is_forbidden(tab, "whisky")
    and request(tab).starts_with("Ottoline wants your wind-up watch. ")
  wait(1s)
  tab.tap("Forbid it")
  expect is_forbidden(tab, "whisky")
}

// "Throw in the rest" packs at random, so a packing list goes by its size.
fn progress(tab: BrowserTab) -> (Int, Game?) {
  journey = saved_in(tab) else panic("the test saved a journey")
  (journey.packing_list().size, journey.game())
}

// Presses every button once, and then twice at each of these depths. The second press goes to
// whatever has come under the pointer, which depends on the tab's layout.
fn buttons_that_do_more_when_doubled(
  tab: BrowserTab,
  week: Journey,
  depths: [F64],
  is_by_finger: Bool = false,
) -> List<Text> {
  show_with_a_tag(tab, week)
  var culprits = List<Text>()
  for button in buttons(tab) {
    show_with_a_tag(tab, week)
    tab.click(button)
    after_one = progress(tab)
    for depth in depths {
      show_with_a_tag(tab, week)
      if is_by_finger {
        double_tap_at(tab, button, depth)
      } else {
        double_click_at(tab, button, depth)
      }

      if progress(tab) != after_one { culprits.push(button) }
    }
  }

  culprits
}

fn every_kind_of_turn() -> List<Journey> {
  [with_two_marks()] + Phase.all.map(phase => first_turn(:skarvoy, phase))
}

// Those, with packing, and the tag of a thing that's forbidden.
fn every_kind_of_screen() -> List<Journey> {
  var packing = Journey(), with_a_ban = first_turn(:skarvoy, :their_turn)
  packing.fill_up(packing_list[1..])
  play(edit with_a_ban, :forbid(0))
  [packing, with_a_ban] + every_kind_of_turn()
}

// A button may have moved a little by the second press, which would then miss it at an edge.
const top_and_bottom = [0.125, 0.875]

test "at no turn does a double click make a move that one click wouldn't" {
  set_time_limit(120s)
  weeks = every_kind_of_turn()
  tab = open_window(each(360, 1280), 700)
  expect buttons_that_do_more_when_doubled(tab, weeks[each(0..weeks.size)], [0.5]) == []
}

test "wherever on a button a double click lands, it saves just what one click would" {
  set_time_limit(120s)
  weeks = every_kind_of_screen()
  week = weeks[each(0..weeks.size)]
  expect buttons_that_do_more_when_doubled(open_at(week), week, top_and_bottom) == []
}

test "wherever on a button a double tap lands, it saves just what one tap would" {
  set_time_limit(120s)
  weeks = every_kind_of_screen()
  week = weeks[each(0..weeks.size)]
  tab = open_window(390, 844, has_touch_screen: true)
  expect buttons_that_do_more_when_doubled(tab, week, top_and_bottom, is_by_finger: true) == []
}
