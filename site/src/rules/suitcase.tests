import ./samples { calling_for, dozen }

fn packed() -> Suitcase { Suitcase.pack(dozen) else panic("the sample is a dozen") }

fn choice(suitcase: Suitcase, need: Need) -> Item? {
  suitcase.best_for(need).map(slot => suitcase.things[slot].item)
}

test "a suitcase takes twelve different items, and nothing else" {
  expect Suitcase.pack(dozen) is not none
  expect Suitcase.pack(dozen[1..]) is none
  expect Suitcase.pack(dozen + [Item.kite]) is none
  expect Suitcase.pack(dozen[1..] + [Item.socks]) is none
}

test "a tie goes to what will survive, and then to what was packed first" {
  expect choice(packed(), :string) == some(:brogues)
  expect choice(packed(), :warmth) == some(:overcoat)
  expect choice(packed(), :gift) == some(:watch)
}

test "forbidding the best item each time walks down the ratings to nothing" {
  var suitcase = packed()
  var chosen = List<Item>()
  while suitcase.best_for(:dignity) is some(slot) {
    chosen.push(suitcase.things[slot].item)
    suitcase.set_forbidden(slot, true)
  }

  expect chosen
    == [:suit, :watch, :tie, :brogues, :overcoat, :novel, :scarf, :jumper, :whisky, :floss]
}

test "damage and loss change the next choice" {
  var suitcase = packed()
  _ = suitcase.take_to(try suitcase.slot_of(:suit), calling_for(:dignity, harm: some(:wound)))
  expect choice(suitcase, :dignity) == some(:watch)
  _ = suitcase.take_to(try suitcase.slot_of(:watch), calling_for(:gift))
  expect choice(suitcase, :dignity) == some(:tie)
}
