import ./samples { calling_for }

// In the order warmth, dignity, gift, string.
fn ratings(thing: Belonging) -> List<Int> { Need.all.map(need => thing.rating(need)) }

test "a story adds one to whatever the item can do at all" {
  var suit = Belonging(:suit)
  expect ratings(suit) == [2, 5, 1, 0]
  suit.is_explained = true
  expect ratings(suit) == [3, 6, 2, 0]
}

test "a worn item is less dignified, and less of a gift, however often it's worn" {
  var coat = Belonging(:overcoat)
  for _ in 0..2 {
    _ = coat.take_to(calling_for(:warmth))
    expect coat.status() == :worn
    expect ratings(coat) == [5, 2, 1, 1]
  }
}

test "a stain spoils the look of a thing, and a tear spoils everything" {
  var stained = Belonging(:scarf), torn = Belonging(:scarf)
  _ = stained.take_to(calling_for(:warmth, harm: some(:stain(:wine))))
  _ = torn.take_to(calling_for(:warmth, harm: some(:wound)))
  expect ratings(stained) == [4, 0, 0, 4]
  expect ratings(torn) == [2, 0, 0, 2]
}

test "an occasion is judged before its mishap, and the next one after it" {
  var suit = Belonging(:suit)
  expect suit.take_to(calling_for(:dignity, bar: 5, harm: some(:stain(:wine)))) == :triumph
  expect suit.take_to(calling_for(:dignity, bar: 4)) == :scrape
  expect suit.take_to(calling_for(:dignity, bar: 5)) == :disaster
}

test "the oldest open mark is found first, and mending never hides it" {
  var watch = Belonging(:watch)
  _ = watch.take_to(calling_for(:dignity, harm: some(:wound)))
  _ = watch.take_to(calling_for(:dignity, harm: some(:stain(:ink))))
  expect ratings(watch) == [0, 0, 0, 0]
  watch.mend_mark(watch.oldest_open_mark(), :tuesday)
  expect watch.marks().map(mark => mark.mended_on) == [some(:tuesday), none]
  expect ratings(watch) == [0, 1, 1, 1]
  watch.mend_mark(watch.oldest_open_mark(), :friday)
  expect watch.marks().map(mark => mark.mended_on) == [some(:tuesday), some(:friday)]
  expect ratings(watch) == [0, 2, 2, 1]
  expect not watch.needs_mending()
}

test "what doesn't come back is no more use, and takes no mark" {
  var whisky = Belonging(:whisky)
  _ = whisky.take_to(calling_for(:warmth, harm: some(:wound)))
  expect whisky.status() == :used_up
  expect whisky.marks().is_empty()
  expect ratings(whisky) == [0, 0, 0, 0]
}
