import ../rules/samples { calling_for }

test "a forecast gives the verdict, and what would become of the item" {
  scarf = Belonging(:scarf)
  expect forecast(scarf, calling_for(:warmth))
    == "4 against 4: a triumph. It would come back worn, which takes one off dignity and gifts."
  expect forecast(scarf, calling_for(:dignity, harm: some(:wound)))
    == "2 against 4: enough to scrape by. It would come back with a hole."
  expect forecast(scarf, calling_for(:gift, bar: 6))
    == "3 against 6: a disaster. It would be gone for good."
  expect forecast(scarf, calling_for(:string, harm: some(:wound)))
    == "4 against 4: a triumph. It would be used up."
  expect forecast(Belonging(:kite), calling_for(:warmth)) == "No use for warmth."
}

test "the reckoning lists only what has changed the rating" {
  var suit = Belonging(:suit)
  expect reckoning(suit, :dignity) is none
  _ = suit.take_to(calling_for(:dignity, harm: some(:stain(:ink))))
  expect reckoning(suit, :warmth) is none
  suit.is_explained = true
  expect reckoning(suit, :dignity) == "Dignity 5 when packed, +1 story, −1 worn, −2 damage"
}
