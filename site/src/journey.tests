import ./rules/item { owned_by }
import ./rules/moves { Scene }
import ./rules/samples { plain_move }
import ./screens/sample_weeks { arrival, packing_list }

// One letter for each verdict: a triumph, a scrape or a disaster.
fn verdicts(scenes: [Scene]) -> Text {
  scenes.map(scene => scene.verdict.name.first_bytes(1)).join("")
}

// The cape, the overcoat and the suit each go out twice, so wear and damage both count.
test "a week that an earlier version saved replays to the same result" {
  saved = """
    \{"trip":"skarvoy","is_checked_in":true,
    "packed":["overcoat","suit","jumper","scarf","tie","watch","whisky","bear","kite","floss","novel","ukulele"],
    "moves":["take_last_bag","begin_week",
    \{"improvise":0},"keep_quiet",\{"lend":1},"say_goodnight",
    \{"improvise":8},"tell_all",\{"lend":0},"say_goodnight",
    \{"improvise":5},"tell_all",\{"lend":5},"say_goodnight",
    \{"improvise":2},"tell_all",\{"lend":8},"say_goodnight",
    \{"improvise":0},"tell_all",\{"lend":0},"say_goodnight",
    \{"improvise":6},"tell_all",\{"lend":6},"say_goodnight",
    \{"improvise":3},"tell_all",\{"lend":1},"say_goodnight",
    "part_ways",\{"improvise":4}]}
    """
  game = try json.decode<Journey>(saved).game()
  expect verdicts(game.your_scenes) == "tstsssts"
  expect verdicts(game.their_scenes) == "tttttts"
  expect game.goodwill == 5  // It was 6, before the marks on the cape counted as a grievance.
}

test "whatever was saved, the suitcase can be filled up and checked in" (saved: Journey) {
  var journey = saved
  journey.fill_up(owned_by(:you))
  journey.check_in()
  game = try journey.game()
  expect game.yours.things.map(thing => thing.item).starts_with(saved.packing_list())
}

test "a week that's saved and loaded after every turn goes as one that never was" (
  trip: Trip,
  turns: List<List<Move>>,
) {
  var journey = arrival(trip)
  var game = try trips.set_off(trip, packing_list)
  expect game.play(:take_last_bag)
  for tried in turns {
    if game.phase == :ending { break }
    for move in [plain_move(game)] + tried {
      _ = game.play(move)
      journey.play(move)
    }

    journey = json.decode<Journey>(json.encode(journey))
    expect journey.game() == game
  }
}
