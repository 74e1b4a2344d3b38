import test_tabs { css, open_blank_tab }
import ../journey { Journey }
import ../rules/game { Phase }
import ./saves { departure, first_turn, game_of, open_at, play, play_until, saved_in }
import ./traveling { buttons, show_with_a_tag }

with test_tabs

// Friday night, with a tear and a stain on the cape.
fn with_two_marks() -> Journey {
  var week = departure(:skarvoy)
  cape = game_of(week).theirs.slot_of(:cape) else panic("Ottoline has a cape")
  play(edit week, :improvise(cape))
  play_until(edit week, "The northern lights")
  play(edit week, :improvise(cape))
  week
}

test "a double click on Mend doesn't use up the sewing kit" {
  tab = open_at(with_two_marks())
  tab.double_click("Mend Monday’s tear")
  expect tab.count(css("[data-pocket=cape] .mended")) == 1
  tab.click("Mend Friday’s cocoa stain")
  expect tab.count(css("[data-pocket=cape] .mended")) == 2
}

// The second click goes to whatever has come under the pointer, which depends on the layout.
fn buttons_that_do_more_when_doubled(week: Journey, width: Int) -> List<Text> {
  tab = open_blank_tab()
  tab.resize(width, 700)
  show_with_a_tag(tab, week)
  var culprits = List<Text>()
  for button in buttons(tab) {
    show_with_a_tag(tab, week)
    tab.double_click(button)
    after_two = saved_in(tab)?.game()
    if after_two == week.game() { continue }

    show_with_a_tag(tab, week)
    tab.click(button)
    if saved_in(tab)?.game() != after_two { culprits.push(button) }
  }

  culprits
}

test "at no turn does a double click make a move that one click wouldn't" {
  set_time_limit(120s)
  weeks = [with_two_marks()] + Phase.all.map(phase => first_turn(:skarvoy, phase))
  expect buttons_that_do_more_when_doubled(weeks[each(0..weeks.size)], each(360, 1280)) == []
}
