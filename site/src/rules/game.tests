import ./item { Item, owned_by }
import ./occasion { Harm }
import ./samples { calling_for, dozen, plain_move, play_all }

// Slots in Ottoline's suitcase.
const cape = 0
const helmet = 2
const tiara = 3

// Slots in the sample dozen.
const suit = 1
const tie = 4
const brogues = 5
const watch = 6
const bear = 9

// Every day calls for dignity, of both travelers, and does the same harm.
fn monday(harm: Harm? = none) -> Game {
  on_day = List.filled_by(8, i => calling_for(:dignity, bar: 4, harm: harm, day: Day.all[i]))
  week = [on_day[0], on_day[1], on_day[2], on_day[3], on_day[4], on_day[5], on_day[6]]
  var game = Game(
    Schedule { yours: week, theirs: week, big_day: on_day[7] },
    Suitcase.pack(dozen) else panic("it's a dozen"),
    Suitcase.pack(owned_by(:ottoline)) else panic("it's a dozen"),
  )
  play_all(edit game, [:take_last_bag, :begin_week])
  game
}

fn skip_to(edit game: Game, weekday: Weekday, phase: Phase) {
  while game.weekday != weekday or game.phase != phase { expect game.play(plain_move(game)) }
}

test "there are two questions a day, and a permission lasts for that day" {
  var game = monday()
  play_all(edit game, [:ask_permission(helmet), :ask_permission(cape)])
  expect game.permission(helmet) == :granted and game.permission(cape) == :refused_today
  expect not game.play(:ask_about(tiara))
  skip_to(edit game, 1, :your_turn)
  expect game.questions_left == 2 and game.permission(helmet) == :unasked
  expect game.permission(cape) == :refused_earlier
  play_all(edit game, [:ask_permission(cape)])
  expect game.permission(cape) == :granted
}

test "a use had a yes only if it was given that day, and for that thing" {
  var game = monday()
  play_all(edit game, [:ask_permission(helmet), :improvise(helmet)])
  skip_to(edit game, 1, :your_turn)
  play_all(edit game, [:ask_permission(cape), :improvise(helmet)])
  skip_to(edit game, 2, :your_turn)
  play_all(edit game, [:improvise(cape)])
  expect game.theirs.things[helmet].outings.map(outing => outing.had_a_yes) == [true, false]
  expect game.theirs.things[cape].outings.map(outing => outing.had_a_yes) == [false]
}

test "a no sends the stranger to the next best, and lifting it brings them back" {
  var game = monday()
  skip_to(edit game, 0, :their_turn)
  expect game.wanted() == suit
  play_all(edit game, [:forbid(suit), :forbid(watch)])
  expect game.wanted() == tie
  expect not game.play(:lend(suit)) and not game.play(:wish_luck)
  play_all(edit game, [:allow(watch)])
  expect game.log.last() == some(:they_propose(game.yours.things[watch], game.schedule.theirs[0]))
}

// The stranger's objection to a suggestion, which leaves their request as it was.
fn turned_down(edit game: Game, slot: Slot) -> suitcase.Objection? {
  request = game.wanted()
  play_all(edit game, [:suggest(slot)])
  expect game.wanted() == request and not game.allows(:lend(slot))
  if game.log.last() is some(:suggested(_, _, objection)) { objection } else { none }
}

test "a suggestion is turned down if it's no use, forbidden, or worse, though it would triumph" {
  var game = monday()
  skip_to(edit game, 0, :their_turn)
  play_all(edit game, [:forbid(watch), :forbid(bear)])
  expect turned_down(edit game, tie) == some(:second_best)
  expect turned_down(edit game, watch) == some(:forbidden)
  expect turned_down(edit game, bear) == some(:no_use)
  play_all(edit game, [:allow(watch), :explain(suit, "It’s old.")])
  expect turned_down(edit game, watch) == some(:second_best)
}

test "a suggestion outlasts other bans, until it's forbidden or something better is allowed" {
  var game = monday()
  skip_to(edit game, 0, :their_turn)
  play_all(edit game, [:forbid(suit), :forbid(watch), :suggest(brogues), :forbid(tie), :allow(tie)])
  expect game.wanted() == brogues
  (ban_change, next, undoing) =
    each((Move.forbid(brogues), tie, Move.allow(brogues)), (:allow(watch), watch, :forbid(watch)))
  play_all(edit game, [ban_change])
  expect game.wanted() == next
  play_all(edit game, [undoing])
  expect game.wanted() == tie
}

test "a suggestion is only made while they wait, and is for that day alone" {
  var game = monday()
  expect not game.allows(:suggest(watch))
  skip_to(edit game, 0, :their_turn)
  expect not game.allows(:suggest(suit))
  play_all(edit game, [:suggest(watch), :explain(watch, "It’s old."), :lend(watch)])
  expect not game.allows(:suggest(suit))

  // Its story makes up for its wear, so the watch ties with the suit again.
  skip_to(edit game, 1, :their_turn)
  expect game.wanted() == suit and game.yours.things[watch].rating(:dignity) == 5
}

test "goodwill rises for a triumph and for a dear loan, and falls for a disaster" {
  var game = monday()
  skip_to(edit game, 0, :their_outcome)
  expect game.goodwill == 5
  skip_to(edit game, 1, :their_turn)
  play_all(edit game, [:lend(watch)])
  expect game.goodwill == 7
  for slot in 0..capacity { play_all(edit game, [:forbid(slot)]) }
  skip_to(edit game, 2, :their_outcome)
  expect game.goodwill == 6
}

test "owning up is paid for at once" {
  var game = monday()
  play_all(edit game, [:ask_permission(tiara), :improvise(tiara), :tell_all])
  expect game.goodwill == 2 and game.secrets.is_empty()
}

test "there's nothing to hide about an ordinary thing that came to no harm" {
  var game = monday()
  play_all(edit game, [:improvise(helmet)])
  expect not game.play(:keep_quiet)
}

test "a secret is paid for at the exchange, where a repair is thanked" {
  var game = monday(some(:wound))
  play_all(edit game, [:improvise(cape), :keep_quiet, :mend_mark(cape, 0)])
  expect game.goodwill == 4
  skip_to(edit game, 6, :their_outcome)
  before = game.goodwill
  play_all(edit game, [:say_goodnight])
  expect game.phase == :exchange and game.goodwill == before - 3 + 1
}

test "an older save's repair does just what choosing the oldest open mark would" {
  var game = monday(some(:stain(:ink)))
  expect not game.allows(:mend_oldest(tiara))
  play_all(edit game, [:ask_about(tiara), :improvise(tiara)])
  skip_to(edit game, 1, :your_turn)
  play_all(edit game, [:improvise(tiara)])
  for outing_index in 0..2 {
    var chosen = copy game
    play_all(edit chosen, [:mend_mark(tiara, outing_index)])
    play_all(edit game, [:mend_oldest(tiara)])
    expect game == chosen
  }
}

// The cape and the tiara are torn, without a yes.
fn with_two_grievances() -> Game {
  var game = monday(some(:wound))
  play_all(edit game, [:improvise(cape), :tell_all, :forbid(watch)])
  skip_to(edit game, 1, :your_turn)
  play_all(edit game, [:improvise(tiara)])
  skip_to(edit game, 6, :their_outcome)
  expect not game.allows(:make_amends(watch, tiara))
  play_all(edit game, [:say_goodnight])
  game
}

test "a present comes off its own grievance, and any surplus is lost" {
  var game = with_two_grievances()
  expect game.goodwill == game.before_grievances - 3
  play_all(edit game, [:make_amends(watch, cape)])
  expect game.goodwill == game.before_grievances - 2
  expect game.theirs.things[cape].made_up_with == Present { item: :watch, worth: 6 }
}

test "a present is given once, for a grievance that has had none, and only at the exchange" {
  var game = with_two_grievances()
  expect not game.play(:make_amends(watch, helmet)) and not game.play(:make_amends(suit, cape))
  play_all(edit game, [:make_amends(watch, cape)])
  expect not game.play(:make_amends(watch, tiara)) and not game.play(:make_amends(bear, cape))
  expect game.allows(:make_amends(bear, tiara))
  play_all(edit game, [:part_ways])
  expect not game.play(:make_amends(bear, tiara)) and not game.play(:improvise(watch))
}

test "the stranger mends on Wednesday and Saturday, but not what's forbidden" {
  var game = monday(some(:stain(:ink)))
  skip_to(edit game, 0, :their_outcome)
  play_all(edit game, [:forbid(suit)])
  skip_to(edit game, 6, :exchange)
  expect game.yours.things[suit].marks().map(mark => mark.mended_on) == [none]
  repairs = game.yours.things.flat_map(thing => thing.marks()).filter_map(mark => mark.mended_on)
  expect repairs.sorted_by(day => Int(day)) == [:wednesday, :saturday]
}

test "on the big day you have your own things, as they came back, and what's left of the kit" {
  var game = monday(some(:wound))
  skip_to(edit game, 0, :their_outcome)
  play_all(edit game, [:forbid(suit)])
  skip_to(edit game, 6, :big_day)
  expect game.at_hand(suit).rating(:dignity) == 2
  play_all(edit game, [:mend_mark(suit, 0), :improvise(suit)])
  expect game.phase == :ending and game.your_scenes.last()?.verdict == some(:scrape)
}

test "whatever is tried along the way, the week can be finished" (days: List<List<Move>>) {
  var game = monday(some(:wound))
  for tried in days {
    for move in tried { _ = game.play(move) }
    _ = game.play(plain_move(game))
  }

  skip_to(edit game, 6, :ending)
  expect game.your_scenes.map(scene => scene.occasion.day) == Day.all
  expect game.their_scenes.size == week_length
}
