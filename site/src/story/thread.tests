import ../rules/moves { Move }
import ../rules/samples { dozen, play_all }
import ./trips { Trip }

// What's said on Monday, after the introductions.
fn monday(trip: Trip, moves: [Move]) -> List<Text> {
  var game = trips.set_off(trip, dozen) else panic("it's a dozen")
  play_all(edit game, [Move.take_last_bag, :begin_week][..] + moves)
  messages(game.log, trip.stranger)[5..].map(message => "{message.sender.name}: {message.text}")
}

test "a request says what would become of the item, and the answer says if it's worth asking again" {
  expect monday(:skarvoy, [:ask_permission(7), :ask_permission(0)]) == [
    "you: I need warmth. Could I use up your lozenges?",
    "stranger: But of course.",
    "you: I need warmth. Could I borrow your fur cape?",
    "stranger: Oh, darling, no. We have only just met.",
  ]
  expect answer_line(:tiara, :gift, false) == :not_ever
}

test "telling all includes the damage, and keeping quiet mentions nothing" {
  expect monday(:skarvoy, [:improvise(0), :tell_all])[..3] == [
    "you: Sank into the fur cape like a tsar. A triumph.",
    "you: The ferry met the pier sooner than expected. There’s now a tear on the fur cape.",
    "stranger: Oh. That one was rather special. I do wish that you had asked.",
  ]
  expect not monday(:skarvoy, [:improvise(0), :keep_quiet]).any(said => said.contains("cape"))
}

test "after a no, the stranger asks for the next best in other words" {
  expect monday(:st_orran, [
    :go_without, :tell_all, :forbid(1), :explain(6, " Dad’s. "), :lend(6),
  ])[3..]
    == [
      "stranger: Best candidate: your good suit. Permission?",
      "stranger: Provenance?",
      "you: Not the good suit, please.",
      "stranger: Excluded: good suit.",
      "stranger: Request loan of wind-up watch.",
      "stranger: Also: why do you own this?",
      "you: Dad’s.",
      "stranger: Have written that down. Not for any reason.",
      "you: Yes, take the wind-up watch. Good luck!",
      "stranger: Consulted the watch often, like a person who is expected elsewhere.",
      "stranger: Leave granted. Also sherry. He believes I am a countess. Did not correct him.",
    ]
}

test "a suggestion is answered, and one that's taken up becomes the request" {
  expect monday(:st_orran, [
    :go_without, :tell_all, :suggest(9), :suggest(4), :suggest(6), :forbid(1), :suggest(1),
  ])[5..]
    == [
      "you: How about the one-eyed bear instead?",
      "stranger: Tested the one-eyed bear. No use for dignity.",
      "you: How about the silk tie instead?",
      "stranger: Tested the silk tie. Not as good as what I asked for. Request stands.",
      "you: How about the wind-up watch instead?",
      "stranger: Tested the wind-up watch. Equally good. Revising request.",
      "stranger: Request loan of wind-up watch.",
      "stranger: Also: why do you own this?",
      "you: Not the good suit, please.",
      "stranger: Excluded: good suit.",
      "you: How about the good suit instead?",
      "stranger: You excluded the good suit. Exclusion stands until you lift it.",
    ]
}

test "every stranger has their own answers to a suggestion, and each names the thing" {
  objections: List<Objection?> = [none, :no_use, :forbidden, :second_best]
  turn = each(0, 1)
  answers = Trip.all.flat_map(
    trip => objections.map(it => voices.say(trip.stranger, opinion("kite", :warmth, it), turn))
  )
  expect Set.of(answers).size == 12 and answers.all(answer => answer.contains("kite"))
}

// The page shows new messages one at a time, which relies on the old ones staying as they are.
test "a move only ever adds to the conversation" (trip: Trip, moves: List<Move>) {
  var game = try trips.set_off(trip, dozen)
  for move in [Move.take_last_bag, :begin_week][..] + moves {
    before = messages(game.log, trip.stranger)
    _ = game.play(move)
    expect messages(game.log, trip.stranger)[..before.size] == before
  }
}
