import ../screens/saves { departure, game_of, plain_move, play, play_until }

test terms {
  0  => :frosty
  3  => :frosty
  4  => :cordial
  7  => :cordial
  8  => :friends
  10 => :friends
}

test "every stranger has a different postcard for each way of parting" {
  cards = Trip.all.flat_map(trip => Terms.all.map(how => postcard(trip.stranger, how)))
  expect Set.of(cards).size == 9
}

test "Ottoline can't touch the mending on a cape that you went on to give away" {
  var week = departure(:skarvoy)
  cape = try game_of(week).theirs.slot_of(:cape)
  play(edit week, :improvise(cape))
  play(edit week, :mend(cape))
  play_until(edit week, "The groom’s grandmother")
  play(edit week, :improvise(cape))
  while game_of(week).phase != :exchange { play(edit week, plain_move(game_of(week))) }
  expect meeting(game_of(week), :ottoline)[1] == "Ottoline reads about your mending on a tag. (+1)"
}
