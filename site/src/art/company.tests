import test_tabs { BrowserTab, css, open_blank_tab }
import ../rules/samples { plain_move }
import ../screens/sample_weeks { departure, game_of, play }
import ../rules/game { Game }
import ../rules/occasion { Occasion }
import ../screens/traveling { show }
import ../story/trips { Trip }
import ./looks { Look }
import ./reading { company_in, in_album, on_phone, on_stage, statures, thing_in, tied_in }

with test_tabs

type Sort = girl | boy | woman | man | old_woman | old_man | traveler

// What a player takes each figure for. Look at the drawing before you add a row.
table appearance(look: Look) -> Sort {
  :you or :ottoline or :dev or :bea => :traveler
  :girl                             => :girl
  :boy                              => :boy
  :young_woman or :woman or :ines or :sister or :bride => :woman
  :young_man or :bearded_man or :gentleman or :official or :skipper or :bishop => :man
  :old_woman                        => :old_woman
  :old_man                          => :old_man
}

// Who is with the traveler at each occasion, going by its words.
table cast(title: Str) -> List<Sort> {
  "The open ferry"           => [:man]
  "The groom’s grandmother"  => [:old_woman]
  "Forty yards of bunting"   => [:girl]
  "Dinner with the bishop"   => [:man]
  "The northern lights"      => [:woman]
  "The reindeer is loose"    => []
  "The rehearsal speech"     => [:woman, :man, :old_woman]
  "Down the aisle"           => [:woman, :man]
  "Meeting the press"        => [:man]
  "Rehearsal in the cannery" => []
  "The conductor"            => [:man]
  "The swan"                 => []
  "Locked out"               => []
  "The understudy"           => [:woman]
  "Opening night"            => [:woman, :man, :old_woman]

  "The reading of the will"  => [:man]
  "The donkey comes with it" => []
  "The mayor’s birthday"     => [:man]
  "The frost watch"          => [:old_man]
  "The bell rope"            => []
  "The schoolchildren"       => [:girl]
  "The procession"           => [:woman, :man, :old_woman]
  "The keeper of the key"    => [:old_woman]
  "Meeting her father"       => [:man]
  "The sardine boat"         => [:man, :man]
  "Her mother"               => [:woman]
  "Grandpa’s tomatoes"       => [:old_man]
  "The serenade"             => []
  "The truth comes out"      => [:woman, :man, :man]
  "The question"             => [:woman]

  "The mail boat"            => [:man]
  "The Commissioners"        => [:man, :man, :man]
  "The old keeper"           => [:old_woman]
  "The foghorn"              => []
  "A sheep on a ledge"       => []
  "The power cut"            => []
  "The island dance"         => [:woman, :man, :old_woman]
  "The first watch"          => []
  "The landowner"            => [:man]
  "First night on the moor"  => []
  "Building a trap"          => []
  "The witness"              => [:old_man]
  "The funding committee"    => [:woman, :man, :man]
  "The boy with the boat"    => [:man]  // A plain week brings the whisky, which is for his father.
  "The last night"           => []
  else                       => panic("say who is at {title}")
}

// Says what's wrong with the people in a picture, if anything is.
fn miscasting(tab: BrowserTab, picture: Str, occasion: Occasion) -> Text? {
  title = occasion.title
  drawn = company_in(tab, picture).map(appearance).sorted_by(sort => Int(sort))
  if drawn != cast(title) {
    return "{title} shows [{drawn.map(sort => sort.name).join(", ")}]"
  }

  is_a_call = occasion.setup.lower_ascii().contains("video call")
  if tab.count(css("{picture} .screen [data-look]")) != (if is_a_call { drawn.size } else { 0 }) {
    return "{title} has somebody on the wrong side of a screen"
  }

  if drawn.is_empty() or is_a_call { return none }

  heights = statures(tab, picture)
  children = drawn.count(sort => sort is :girl | :boy)
  if heights.count(height => height < 0.8) != children
      or heights.count(height => 0.9 < height < 1.1) != drawn.size - children {
    return "{title} has somebody of the wrong height"
  }

  none
}

fn things_in(tab: BrowserTab, picture: Str) -> (Text?, Text?) {
  (thing_in(tab, picture), tied_in(tab, picture))
}

// The occasion that's on the stage, if there is one.
fn occasion_on_stage(game: Game) -> Occasion? {
  match game.phase {
    :your_turn | :your_outcome | :big_day | :ending => game.your_occasion()
    :their_turn | :their_outcome => game.their_occasion()
    else => none
  }
}

// Looks at every occasion of a trip: on the stage before and after, on the phone and in the album.
fn miscastings(trip: Trip) -> Set<Text> {
  var week = departure(trip)
  var faults = Set<Text>()
  var things = Map<Text, (Text?, Text?)>()  // As the stage last showed them.
  tab = open_blank_tab()
  loop {
    game = game_of(week)
    if occasion_on_stage(game) is some(occasion) {
      show(tab, week)
      if miscasting(tab, on_stage, occasion) is some(fault) { faults.add(fault) }
      things[occasion.title] = things_in(tab, on_stage)
      if game.phase == :their_outcome {
        expect company_in(tab, on_phone(tab)) == company_in(tab, on_stage)
        expect things_in(tab, on_phone(tab)) == things_in(tab, on_stage)
      }
    }

    if game.phase == :ending { break }
    play(edit week, plain_move(game))
  }

  game = game_of(week)
  for i, scenes in [game.your_scenes, game.their_scenes] {
    for day, scene in scenes {
      picture = in_album(i + 1, day + 1)
      if miscasting(tab, picture, scene.occasion) is some(fault) { faults.add(fault) }
      expect things.get(scene.occasion.title) == things_in(tab, picture)
    }
  }

  faults
}

test "every picture of Skarvøy shows the people in its words" {
  set_time_limit(120s)
  expect miscastings(:skarvoy) == Set<Text>()
}

test "every picture of Santa Ilda shows the people in its words" {
  set_time_limit(120s)
  expect miscastings(:santa_ilda) == Set<Text>()
}

test "every picture of St Orran shows the people in its words" {
  set_time_limit(120s)
  expect miscastings(:st_orran) == Set<Text>()
}
