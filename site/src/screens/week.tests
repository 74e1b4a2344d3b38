import test_tabs { css }
import ./sample_weeks { departure, facing, game_of, play, play_until }
import ./traveling {
  arrive_in, monday_in, open_at, pick, press_on_tag, ratings, reply, request, show,
}

with test_tabs

test "the last suitcase is the stranger's, and you can forbid things before the week starts" {
  tab = arrive_in("Santa Ilda")
  expect tab.is_visible("This is not your suitcase.") and tab.is_visible("Dev Raman")
  expect tab.count(css(".case [data-item=chicken]")) == 1
  tab.click("Forbid something first")
  pick(tab, "bear")
  tab.click("Forbid it")
  expect tab.count(css(".ban")) == 1 and tab.count(css("[data-pocket=bear] .ban")) == 1
  tab.click("Allow it")
  expect tab.count(css(".ban")) == 0
}

test "each item shows its rating for today, and picking one tries it on" {
  tab = monday_in("Skarvøy")
  expect ratings(tab) == "5 3 2 0 2 1 3 2 1 0 3 0"
  pick(tab, "boa")
  expect tab.count(css(".stage [data-item=boa]")) == 1
  expect tab.is_visible("3 against 4: enough to scrape by. It would come back with a hole.")
  pick(tab, "tiara")
  expect tab.count(css(".stage [data-item]")) == 0
  expect tab.is_disabled("Use it without asking") and tab.is_disabled("Ask to use it")
}

test "a story adds one and shows what's dear, and there are only two questions a day" {
  tab = monday_in("Skarvøy")
  pick(tab, "cape")
  expect tab.count(css(".pocket .dear")) == 0
  tab.click("Ask its story")
  expect ratings(tab).starts_with("6 3 ") and tab.count(css("[data-pocket=cape] .dear")) == 1
  expect tab.is_visible("Dear to Ottoline.") and tab.is_disabled("Ask its story")
  tab.click("Ask to use it")
  expect tab.is_visible("Ottoline says no. A yes would take 5 goodwill.")
  expect tab.is_visible("Use it anyway")
  pick(tab, "boa")
  expect tab.is_disabled("Ask its story") and tab.is_disabled("Ask to use it")
}

test "a story shows that the tiara is priceless and the boa isn't, and only the tiara gets a heart" {
  tab = open_at(departure(:skarvoy))
  for (name, sentiment) in [("tiara", "Priceless"), ("boa", "Not precious")] {
    press_on_tag(tab, name, "Ask its story")
    expect tab.texts(css("#tag > small")).last() == "{sentiment} to Ottoline."
  }

  expect tab.count(css(".pocket .dear")) == 1 and tab.count(css("[data-pocket=tiara] .dear")) == 1
}

test "a tear is drawn on the item, and mending it leaves a patch" {
  tab = monday_in("Skarvøy")
  pick(tab, "kaftan")
  tab.click("Use it without asking")
  expect tab.texts(css(".stage .stamp")) == ["Scraped by"]
  expect tab.attribute(css(".calendar .result"), "aria-label") == "Scraped by"
  expect tab.count(css(".stage .wound")) == 1 and tab.count(css("[data-pocket=kaftan] .wound")) == 1
  expect tab.texts(css(".tag .score")) == ["Warmth 1", "Dignity 0", "Gift 0", "String 0"]
  tab.click("Mend Monday’s tear")
  expect tab.count(css("[data-pocket=kaftan] .wound.mended")) == 1
  expect tab.texts(css(".tag .score")) == ["Warmth 3", "Dignity 1", "Gift 0", "String 2"]
}

test "starting over asks first" {
  tab = monday_in("St Orran")
  tab.click("Start over")
  tab.press("escape")
  expect tab.is_visible("The mail boat")
  tab.click("Start over")
  tab.click("Unpack everything")
  expect tab.is_visible("0 of 12") and tab.is_visible("Your week in St Orran")
}

test "the calendar, the scene and the phone each give the right figures for the day" {
  tab = monday_in("Skarvøy")
  expect tab.texts(css(".calendar .score")) == [
    "Warmth 4", "Gift 4", "String 4", "Dignity 5", "Warmth 4", "String 5", "Dignity 5", "Dignity 5",
  ]
  expect tab.texts(css(".stage .score")) == ["Warmth 4"] and tab.is_visible("Hard on belongings")
  expect tab.is_visible("2 questions left today")
  pick(tab, "gloves")
  tab.click("Ask to use it")
  expect tab.is_visible("1 question left today") and tab.is_visible("Ottoline says yes, for today.")
  tab.click("Use it")
  expect tab.texts(css(".stage .words > p")) == [
    "Pulled the opera gloves up to the armpits.",
    "You arrive with feeling in most of your fingers, and use them to wave.",
    "The ferry met the pier sooner than expected. There’s now a tear on the opera gloves.",
  ]

  // Your suitcase is now rated for Ottoline's need, which is dignity, and not for yours.
  reply(tab, "Tell Ottoline how it went")
  expect tab.texts(css(".stage .score")) == ["Dignity 4"]
  expect ratings(tab) == "3 5 1 2 4 4 5 1 1 0 3 0"
  reply(tab, "Yes, take it")
  reply(tab, "Say goodnight")
  expect tab.texts(css(".calendar [aria-current=step] small")) == ["Tue"]
  expect tab.is_visible("2 questions left today")
  pick(tab, "tiara")
  tab.click("Ask to use it")
  expect tab.is_visible("Ottoline says no, and always will.")
}

test "the stranger's request warns that a packed thing would come back worn" {
  tab = open_at(facing(:skarvoy, "Meeting the press"))
  expect request(tab)
    == "Ottoline wants your good suit. 5 against 4: a triumph. It would come back worn, which takes one off dignity and gifts."
  show(tab, facing(:skarvoy, "Rehearsal in the cannery"))
  expect request(tab)
    == "Ottoline wants your wool overcoat. 5 against 4: a triumph. It would come back with an oil stain."
}

test "the tag warns of wear too, unless the thing is already worn" {
  var week = facing(:santa_ilda, "The donkey comes with it")
  play(edit week, :improvise(try game_of(week).theirs.slot_of(:hankies)))
  play_until(edit week, "The bell rope")
  tab = open_at(week)
  pick(tab, "chicken")
  expect tab.texts(css(".forecast")) == [
    "3 against 4: enough to scrape by. It would come back worn, which takes one off dignity and gifts.",
  ]
  pick(tab, "hankies")
  expect tab.texts(css(".forecast"))
    == ["2 against 4: enough to scrape by. It would come back unharmed."]
}
