import ../rules/occasion { Day }
import ../rules/samples { dozen, play_all }

test "each week runs from Monday to Sunday, and calls for all four needs" {
  for trip in Trip.all {
    plan = schedule(trip)
    expect plan.big_day.day == :big_day
    for week in [plan.yours, plan.theirs] {
      expect week.map(occasion => occasion.day) == Day.all[..7]
      expect Set.of(week.map(occasion => occasion.need)).size == 4
    }
  }
}

// A gift never comes back, so its mishap would be forecast and never seen.
test "no mishap is attached to a gift" {
  for trip in Trip.all {
    for occasion in schedule(trip).yours[..] + schedule(trip).theirs {
      expect occasion.need != :gift or occasion.mishap is none
    }
  }
}

test "you can only pack your own things" {
  expect set_off(:skarvoy, dozen) is not none
  expect set_off(:skarvoy, dozen[1..] + [Item.tiara]) is none
}

// Plays a whole trip politely, with the sample dozen. You ask about each day's item and get leave
// to use it, and the stranger gets every story and a yes. The last forbidden item is for the big
// day.
fn polite_week(trip: Trip, borrowed: [Item], forbidden: [Item]) -> Game? {
  var game = try set_off(trip, dozen)
  play_all(edit game, [:take_last_bag])
  for thing in forbidden {
    play_all(edit game, [:forbid(try game.yours.slot_of(thing))])
  }

  play_all(edit game, [:begin_week])
  for thing in borrowed {
    slot = try game.theirs.slot_of(thing)
    play_all(edit game, [:ask_about(slot), :ask_permission(slot)])
    expect game.permission(slot) == :granted
    play_all(edit game, [:improvise(slot), :tell_all])
    wanted = try game.wanted()
    _ = game.play(:explain(wanted, "It’s a long story."))
    play_all(edit game, [:lend(wanted), :say_goodnight])
  }

  play_all(edit game, [:part_ways, :improvise(try game.yours.slot_of(try forbidden.last()))])
  game
}

test "every trip can be a triumph for both travelers, every day, without a liberty taken" {
  for week in [
    polite_week(:skarvoy, [:kaftan, :portrait, :boa, :helmet, :cape, :corset, :tiara], [:suit]),
    polite_week(
      :santa_ilda,
      [:wand, :chicken, :cards, :rabbit_suit, :hankies, :pickle, :top_hat],
      [:bear],
    ),
    polite_week(
      :st_orran,
      [:balaclava, :medal, :lens, :head_torch, :sheet, :waders, :gown],
      [:suit, :overcoat],
    ),
  ] {
    game = try week
    expect (game.your_scenes + game.their_scenes).count(scene => scene.verdict == :triumph) == 15
    expect game.goodwill == 10
  }
}
