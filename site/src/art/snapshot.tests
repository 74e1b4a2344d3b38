import test_tabs { css, open_blank_tab, wait }
import ../rules/game { Phase }
import ../rules/samples { plain_move }
import ../rules/suitcase { capacity }
import ../screens/sample_weeks {
  arrival, departure, facing, first_turn, game_of, packing_list, play, play_to_the_end, play_until,
}
import ../screens/traveling { open_at, pick, show }
import ../story/trips { Trip }
import ./reading {
  company_in, in_album, is_cropped, on_phone, on_stage, statures, thing_in, tied_in,
}

with test_tabs

test "Dev proposes to a grown woman who is in nobody else's picture" {
  var week = facing(:santa_ilda, "The question")
  tab = open_at(week)
  tab.click("Yes, take it")
  wait(10s)
  expect tab.texts(css(".stage .stamp")) == ["A triumph"]
  expect tab.count(css("{on_stage} [data-item=ukulele]")) == 1
  expect company_in(tab, on_stage) == [:ines]
  expect company_in(tab, on_phone(tab)) == [:ines]
  expect tied_in(tab, on_stage) == "hand" and tied_in(tab, on_phone(tab)) == "hand"

  play_to_the_end(edit week)
  show(tab, week)
  expect company_in(tab, in_album(2, 7)) == [:ines] and tied_in(tab, in_album(2, 7)) == "hand"
  expect tab.count(css(".album [data-look=ines]")) == 1
  expect statures(tab, in_album(2, 7))[0] > 0.9

  // The winner of the school race is still a child.
  expect statures(tab, in_album(1, 6))[0] < 0.8
}

test "your sister is beside you as a bride, however the wedding goes" {
  (item, stamp) = each(("tie", "Scraped by"), ("watch", "A triumph"), ("floss", "A disaster"))
  var week = departure(:skarvoy)
  play(edit week, :forbid(try game_of(week).yours.slot_of(:watch)))
  play_until(edit week, "Down the aisle")
  tab = open_at(week)
  pick(tab, item)
  expect company_in(tab, on_stage) == [:bride, :bishop]
  tab.click("Use it")
  expect tab.texts(css(".stage .stamp")) == [stamp]
  for picture in [on_stage, in_album(1, 8)] {
    you = tab.bounding_box(css("{picture} [data-look=you]"))
    expect tab.bounding_box(css("{picture} [data-look=bride]")).overlaps(you)
  }

  // She's only in one other picture, which is of her own party.
  expect company_in(tab, in_album(1, 5)) == [:sister]
  expect tab.count(css(".album :is([data-look=sister], [data-look=bride])")) == 2
}

test "the rubber chicken is tied to the bell, and to no person" {
  tab = open_at(facing(:santa_ilda, "The bell rope"))
  bell = css("{on_stage} [data-thing=bell]")
  expect tab.count(bell) == 1
  pick(tab, "chicken")
  tab.click("Use it without asking")
  expect tab.texts(css(".stage .stamp")) == ["Scraped by"]
  expect tab.bounding_box(css("{on_stage} .tether")).overlaps(tab.bounding_box(bell))
  expect company_in(tab, on_stage).is_empty()
}

test "with empty hands the bell is there, and there is no string" {
  tab = open_at(facing(:santa_ilda, "The bell rope"))
  tab.click("Go empty-handed")
  expect thing_in(tab, on_stage) == "bell" and tab.count(css("{on_stage} .tether")) == 0
}

test "the kite's line runs to the tomato plants, and to the moth trap" {
  (trip, title, thing) = each(
    (Trip.santa_ilda, "Grandpa’s tomatoes", "tomatoes"),
    (Trip.st_orran, "Building a trap", "trap"),
  )
  tab = open_at(facing(trip, title))
  tab.click("Yes, take it")
  expect tab.texts(css(".stage .stamp")) == ["A triumph"]
  expect tab.count(css("{on_stage} [data-item=kite]")) == 1
  expect tied_in(tab, on_stage) == thing
}

test "the moth net is tied to the foghorn" {
  tab = open_at(facing(:st_orran, "The foghorn"))
  pick(tab, "net")
  tab.click("Use it without asking")
  expect tied_in(tab, on_stage) == "foghorn"
}

test "Bea's committee is on her laptop, and not in the room" {
  tab = open_at(facing(:st_orran, "The funding committee"))
  expect thing_in(tab, on_stage) == "laptop"
  screen = tab.bounding_box(css("{on_stage} .screen"))
  faces = tab.bounding_boxes(css("{on_stage} .company [data-look]"))
  expect faces.size == 3
    and faces.all(face => face.overlaps(screen) and face.height < screen.height)
}

test "Grandpa is on the stage in a small laptop's window" {
  tab = open_at(facing(:santa_ilda, "Grandpa’s tomatoes"))
  tab.resize(1000, 800)
  expect company_in(tab, on_stage) == [:old_man]
  expect not is_cropped(tab, on_stage)
}

// Tries each scene of a trip at the widths on either side of each change of layout.
fn cropped_scenes(trip: Trip) -> Set<Text> {
  var week = arrival(trip)
  var cropped = Set<Text>()
  tab = open_blank_tab()
  while game_of(week).phase != :ending {
    game = game_of(week)
    if game.phase is not :your_outcome | :their_outcome {
      show(tab, week)
      for width in [320, 640, 641, 980, 981, 1440] {
        tab.resize(width, 800)
        if is_cropped(tab, on_stage) { cropped.add("{tab.texts(css(".stage h2"))[0]} at {width}") }
      }
    }

    play(edit week, plain_move(game))
  }

  cropped
}

test "no window crops anybody or anything out of Skarvøy" {
  set_time_limit(120s)
  expect cropped_scenes(:skarvoy) == Set<Text>()
}

test "no window crops anybody or anything out of Santa Ilda" {
  set_time_limit(120s)
  expect cropped_scenes(:santa_ilda) == Set<Text>()
}

test "no window crops anybody or anything out of St Orran" {
  set_time_limit(120s)
  expect cropped_scenes(:st_orran) == Set<Text>()
}

test "Ottoline puts down the overcoat once you forbid it" {
  tab = open_at(arrival(:skarvoy))
  expect tab.count(css("{on_stage} [data-look=ottoline] [data-item=overcoat]")) == 1
  tab.click("Forbid something first")
  pick(tab, "overcoat")
  tab.click("Forbid it")
  expect tab.name_of(css(on_stage))
    == "You hold up the horned helmet, and Ottoline holds up your good suit"
}

// The picture of how their day went is left out, since a ban at that point comes after it.
test "whatever you forbid, and whenever, the stage shows only things that you allow" {
  set_time_limit(120s)
  phase = each(Phase.ground_rules, :your_turn, :your_outcome, :their_turn)
  var week = first_turn(:santa_ilda, phase)
  tab = open_blank_tab()
  for slot in 0..capacity {
    play(edit week, :forbid(slot))
    show(tab, week)
    drawn = packing_list.filter(thing => tab.count(css(".stage [data-item={thing.name}]")) > 0)
    expect drawn.filter(thing => packing_list[..=slot].has(thing)) == []
    if phase == :ground_rules { expect drawn.is_empty() == (slot == capacity - 1) }
  }
}
