import test_tabs { css }
import ./saves { departure, open_at, play_to_the_end, saved_in }
import ./traveling { latest_message, pick, ratings, whole_week }

with test_tabs

// exchange.tests works out what happens in this week.
test "the big day uses your things as they came back, and the ending looks back on it all" {
  set_time_limit(120s)
  tab = whole_week()
  tab.click("Take what’s left to your big day")
  expect latest_message(tab).starts_with("Your turn, darling.")

  // The ban kept the suit as it was. The overcoat, the tie, the brogues and the watch have
  // suffered.
  expect ratings(tab) == "0 5 1 2 1 1 4 1 3 0"
  pick(tab, "tie")
  expect tab.is_visible("1 repair left")
  tab.click("Mend Sunday’s wine stain → Dignity 2")
  expect ratings(tab) == "0 5 1 2 2 1 4 1 3 0"
  pick(tab, "brogues")
  expect tab.count(css(".repairs button")) == 0
  pick(tab, "suit")
  tab.click("Use it")
  tab.reload()

  expect tab.texts(css(".stage .stamp")) == ["A triumph"]
  expect tab.texts(css(".postcard .message p"))[0].starts_with("Dear fellow traveler.")
  expect tab.is_visible("P.S. I still think about your one-eyed bear.")
  expect tab.texts(css(".album h2 small")) == ["5 triumphs out of 8", "6 triumphs out of 7"]
  expect tab.texts(css(".album figure .stamp"))[..3] == ["A triumph", "Scraped by", "A triumph"]

  // Each picture of the cape has the damage that it had by then.
  expect tab.count(css("figure:nth-of-type(1) [data-item=cape] .mark")) == 1
  expect tab.count(css("figure:nth-of-type(5) [data-item=cape] .mark")) == 2

  tab.click("The luggage tags")
  expect tab.texts(css("[data-tag=suit] strong")) == ["Worn by you on the big day."]
  tab.click("Copy the story")
  expect (try tab.copied()).contains(
    "- The open ferry. Sank into the fur cape like a tsar. A triumph.\n"
  )
  tab.click("Lose another suitcase")
  tab.click("Yes, pack again")
  expect tab.is_visible("0 of 12") and tab.is_visible("Your week in Santa Ilda")
}

test "losing another suitcase asks first, and a no keeps the album" {
  var week = departure(:santa_ilda)
  play_to_the_end(edit week)
  tab = open_at(week)
  tab.click("Lose another suitcase")
  expect saved_in(tab) == week
  expect tab.has_text(css("dialog"), "This week’s album and stories will go")
  if each(true, false) { tab.click("Cancel") } else { tab.press("escape") }
  expect saved_in(tab) == week and tab.count(css(".album figure")) == 15
  tab.reload()
  expect tab.count(css(".album figure")) == 15

  tab.click("Lose another suitcase")
  tab.click("Yes, pack again")
  expect tab.is_visible("0 of 12") and tab.is_visible("Your week in St Orran")
}
