test terms {
  0  => :frosty
  3  => :frosty
  4  => :cordial
  7  => :cordial
  8  => :friends
  10 => :friends
}

test "every stranger has a different postcard for each way of parting" {
  cards = Trip.all.flat_map(trip => Terms.all.map(how => postcard(trip.stranger, how)))
  expect Set.of(cards).size == 9
}
