import test_tabs { css, wait }
import ../art/reading { company_in, in_album, on_phone, on_stage }
import ../screens/saves { facing, open_at, play_to_the_end, saved_in, show }
import ../screens/traveling { reply }

with test_tabs

test "Bea asks for the whisky and triumphs with it, and it's for the boy's father throughout" {
  tab = open_at(facing(:st_orran, "The boy with the boat"))
  expect tab.is_visible("Goodwill 9") and company_in(tab, on_stage) == [:bearded_man]
  expect tab.texts(css(".request")) == [
    "Bea wants your whisky. It’s for the boy’s father. 5 against 5: a triumph. It would be gone for good.",
  ]
  expect tab.is_visible(
    "This one is for the boy’s father, who has the last word on the boat. Your whisky would be a suitable offering. Would not be returned. May I?"
  )
  expect tab.texts(css(".offer"))
    == ["It’s for the boy’s father. A yes gives away your whisky, which won’t come back."]

  tab.click("Yes, take it")
  wait(10s)
  told = "Handed the whisky to the boy’s father, who sent his son down to the boat."
  expect tab.texts(css(".stage .stamp")) == ["A triumph"] and tab.is_visible("Goodwill 10")
  expect tab.texts(css("[data-pocket=whisky] .stamp")) == ["Given away"]
  for part in [".stage", ".thread", ".tag"] { expect tab.has_text(css(part), told) }
  for picture in [on_stage, on_phone(tab)] { expect company_in(tab, picture) == [:bearded_man] }

  var week = try saved_in(tab)
  play_to_the_end(edit week)
  show(tab, week)
  expect company_in(tab, in_album(2, 6)) == [:bearded_man] and tab.has_text(css(".album"), told)
  tab.click("The luggage tags")
  expect tab.has_text(css("[data-tag=whisky]"), told)
  tab.click("Copy the story")
  expect (try tab.copied()).contains(told)
}

test "with the whisky forbidden she asks for the bear, which goes to the boy" {
  tab = open_at(facing(:st_orran, "The boy with the boat"))
  tab.click("No, not that")
  expect tab.texts(css(".request strong")) == ["Bea wants your one-eyed bear."]
  expect company_in(tab, on_stage) == [:boy]
  for part in [".stage", ".replies"] { expect not tab.has_text(css(part), "father") }

  reply(tab, "Yes, take it")
  wait(10s)
  expect tab.texts(css(".method")) == ["Straightened the bear’s ear, and handed him over."]
  for picture in [on_stage, on_phone(tab)] { expect company_in(tab, picture) == [:boy] }
}
