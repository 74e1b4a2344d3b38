import ./rules/moves { Scene }

// One letter for each verdict: a triumph, a scrape or a disaster.
fn verdicts(scenes: [Scene]) -> Text {
  scenes.map(scene => scene.verdict.name.first_bytes(1)).join("")
}

// The cape, the overcoat and the suit each go out twice, so wear and damage both count.
test "a week that an earlier version saved replays to the same result" {
  saved = """
    \{"trip":"skarvoy","is_checked_in":true,
    "packed":["overcoat","suit","jumper","scarf","tie","watch","whisky","bear","kite","floss","novel","ukulele"],
    "moves":["take_last_bag","begin_week",
    \{"improvise":0},"keep_quiet",\{"lend":1},"say_goodnight",
    \{"improvise":8},"tell_all",\{"lend":0},"say_goodnight",
    \{"improvise":5},"tell_all",\{"lend":5},"say_goodnight",
    \{"improvise":2},"tell_all",\{"lend":8},"say_goodnight",
    \{"improvise":0},"tell_all",\{"lend":0},"say_goodnight",
    \{"improvise":6},"tell_all",\{"lend":6},"say_goodnight",
    \{"improvise":3},"tell_all",\{"lend":1},"say_goodnight",
    "part_ways",\{"improvise":4}]}
    """
  game = try json.decode<Journey>(saved).game()
  expect verdicts(game.your_scenes) == "tstsssts"
  expect verdicts(game.their_scenes) == "tttttts"
  expect game.goodwill == 6
}
