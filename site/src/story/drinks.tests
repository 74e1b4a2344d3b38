import test_tabs { css, wait }
import ../art/reading { company_in, in_album, on_phone, on_stage, statures }
import ../journey { Journey }
import ../rules/item { Item }
import ../rules/occasion { Occasion }
import ../rules/suitcase { capacity }
import ../screens/sample_weeks { departure, facing, game_of, play, play_to_the_end, play_until }
import ../screens/traveling { open_at, pick, press_on_tag, reply, request, saved_in, show }
import ./trips { Trip }

with test_tabs

test "Bea asks for the whisky and triumphs with it, and it's for the boy's father throughout" {
  tab = open_at(facing(:st_orran, "The boy with the boat"))
  expect tab.is_visible("Goodwill 9") and company_in(tab, on_stage) == [:bearded_man]
  expect request(tab)
    == "Bea wants your whisky. It’s for the boy’s father. 5 against 5: a triumph. It would be gone for good."
  expect tab.is_visible(
    "This one is for the boy’s father, who has the last word on the boat. Your whisky would be a suitable offering. Would not be returned. May I?"
  )
  expect tab.texts(css(".offer"))
    == ["It’s for the boy’s father. A yes gives away your whisky, which won’t come back."]

  tab.click("Yes, take it")
  wait(10s)
  told = "Handed the whisky to the boy’s father, who sent his son down to the boat."
  expect tab.texts(css(".stage .stamp")) == ["A triumph"] and tab.is_visible("Goodwill 10")
  expect tab.texts(css("[data-pocket=whisky] .stamp")) == ["Given away"]
  for part in [".stage", ".thread", ".tag"] { expect tab.has_text(css(part), told) }
  for picture in [on_stage, on_phone(tab)] { expect company_in(tab, picture) == [:bearded_man] }

  var week = try saved_in(tab)
  play_to_the_end(edit week)
  show(tab, week)
  expect company_in(tab, in_album(2, 6)) == [:bearded_man] and tab.has_text(css(".album"), told)
  tab.click("The luggage tags")
  expect tab.has_text(css("[data-tag=whisky]"), told)
  tab.click("Copy the story")
  expect (try tab.copied()).contains(told)
}

test "with the whisky forbidden she asks for the bear, which goes to the boy" {
  tab = open_at(facing(:st_orran, "The boy with the boat"))
  tab.click("No, not that")
  expect tab.texts(css(".request strong")) == ["Bea wants your one-eyed bear."]
  expect company_in(tab, on_stage) == [:boy]
  for part in [".stage", ".replies"] { expect not tab.has_text(css(part), "father") }

  reply(tab, "Yes, take it")
  wait(10s)
  expect tab.texts(css(".method")) == ["Straightened the bear’s ear, and handed him over."]
  for picture in [on_stage, on_phone(tab)] { expect company_in(tab, picture) == [:boy] }
  expect statures(tab, on_stage)[0] < 0.8

  var week = try saved_in(tab)
  play_to_the_end(edit week)
  show(tab, week)
  expect company_in(tab, in_album(2, 6)) == [:boy] and statures(tab, in_album(2, 6))[0] < 0.8
}

test "the boy is drawn once you suggest the bear, and his father again for the whisky" {
  tab = open_at(facing(:st_orran, "The boy with the boat"))
  press_on_tag(tab, "bear", "Suggest this instead")
  expect company_in(tab, on_stage) == [:boy]
  expect tab.texts(css(".replies p"))
    == ["A yes gives away your one-eyed bear, which won’t come back."]

  press_on_tag(tab, "whisky", "Suggest this instead")
  expect company_in(tab, on_stage) == [:bearded_man]
  expect tab.texts(css(".replies p"))
    == ["It’s for the boy’s father. A yes gives away your whisky, which won’t come back."]

  // Each request is followed by a question about its story.
  said = tab.texts(css(".bubble.stranger p"))
  (for_the_bear, for_the_whisky) = (said[said.size - 5], said[said.size - 2])
  expect for_the_bear.starts_with("Propose to give away your one-eyed bear.")
  expect for_the_whisky.starts_with("This one is for the boy’s father")
}

const drinks: List<Item> = [:whisky, :treacle]

// The stranger may use nothing until this occasion, and then only the drink.
fn saving_it_for(trip: Trip, occasion: Occasion, drink: Item) -> Journey {
  var week = departure(trip)
  for slot in 0..capacity { play(edit week, :forbid(slot)) }
  play_until(edit week, occasion.title)
  game = game_of(week)
  if game.phase == :their_turn and game.yours.slot_of(drink) is some(slot) {
    play(edit week, :allow(slot))
  }

  week
}

test "whoever gives a drink, on any day of any trip, no picture has it go to a child" {
  set_time_limit(120s)
  var given = List<Text>(), to_a_child = Set<Text>()
  for trip in Trip.all {
    plan = trips.schedule(trip)
    for occasion in plan.yours[..] + plan.theirs + [plan.big_day] {
      if occasion.need != :gift { continue }
      for drink in drinks {
        week = saving_it_for(trip, occasion, drink)
        game = game_of(week)
        bag = if game.phase == :your_turn { game.theirs } else { game.yours }
        if bag.slot_of(drink) is none { continue }

        tab = open_at(week)
        pick(tab, drink.name)
        for is_given in [false, true] {
          if is_given { tab.click(css(".primary")) }
          expect tab.count(css("{on_stage} [data-item={drink.name}]")) == 1
          if company_in(tab, on_stage).any(look => look.is_child) { to_a_child.add(occasion.title) }
        }

        given.push(occasion.title)
        tab.close()
      }
    }
  }

  expect given.size == 7 and to_a_child == Set<Text>()
}
