import ../rules/occasion { Day }
import ../rules/samples { dozen }

test "each week runs from Monday to Sunday, and calls for all four needs" {
  for trip in Trip.all {
    plan = schedule(trip)
    expect plan.big_day.day == :big_day
    for week in [plan.yours, plan.theirs] {
      expect week.map(occasion => occasion.day) == Day.all[..7]
      expect Set.of(week.map(occasion => occasion.need)).size == 4
    }
  }
}

// A gift never comes back, so its mishap would be forecast and never seen.
test "no mishap is attached to a gift" {
  for trip in Trip.all {
    for occasion in schedule(trip).yours[..] + schedule(trip).theirs {
      expect occasion.need != :gift or occasion.mishap is none
    }
  }
}

test "you can only pack your own things" {
  expect set_off(:skarvoy, dozen) is not none
  expect set_off(:skarvoy, dozen[1..] + [Item.tiara]) is none
}
