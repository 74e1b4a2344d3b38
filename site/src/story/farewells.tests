import random
import ../rules/samples { plain_move }
import ../rules/suitcase { capacity }
import ../screens/sample_weeks { departure, game_of, play, play_to, play_until }

test terms {
  0  => :frosty
  3  => :frosty
  4  => :cordial
  7  => :cordial
  8  => :friends
  10 => :friends
}

test "every stranger has a different postcard for each way of parting" {
  cards = Trip.all.flat_map(trip => Terms.all.map(how => postcard(trip.stranger, how)))
  expect Set.of(cards).size == 9
}

test "Ottoline can't touch the mending on a cape that you went on to give away" {
  var week = departure(:skarvoy)
  cape = try game_of(week).theirs.slot_of(:cape)
  play(edit week, :improvise(cape))
  play(edit week, :mend_mark(cape, 0))
  play_until(edit week, "The groom’s grandmother")
  play(edit week, :improvise(cape))
  play_to(edit week, :exchange)
  expect meeting(game_of(week), :ottoline)[1] == "Ottoline reads about your mending on a tag. (+1)"
}

// You favor what's already worn, so that a mended thing often goes out again and is lost.
test "every repair is thanked, and the stranger only touches one that's in the suitcase" (
  trip: Trip,
  seed: u32,
) {
  var dice = random.new(seed)
  var game = game_of(departure(trip))
  while game.phase != :exchange {
    slot = dice.below(capacity)
    for other, thing in copy game.theirs.things {
      if thing.status() == :worn and dice.below(2) == 0 {
        if thing.needs_mending() { _ = game.play(:mend_mark(other, thing.oldest_open_mark())) }
        _ = game.play(:improvise(other))
      }
    }

    if not game.play(:improvise(slot)) { expect game.play(plain_move(game)) }
  }

  // Each repair, by whether its item came back.
  came_back = game.theirs.things.flat_map(
    thing => thing.marks().filter(mark => mark.mended_on is not none).map(_ => not thing.is_gone())
  )
  thanks = meeting(game, trip.stranger).filter(line => line.contains("your mending"))
  expect thanks.size == min(1, came_back.size)
  for line in thanks {
    expect line.ends_with("(+{came_back.size})") and line.contains("thumb") == came_back.has(true)
  }
}
