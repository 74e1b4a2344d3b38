// How things stand between you at the end of the week.
import ../rules/amends
import ../rules/belonging { Belonging }
import ../rules/game { Game, repairs_in_kit }
import ../rules/item { Item, Owner }
import ../rules/manners { Goodwill }
import ../rules/moves { Scene }
import ./grievances
import ./tags
import ./trips { Trip, first_name }
import ./voices

pub type Terms = frosty | cordial | friends

pub table terms(goodwill: Goodwill) -> Terms {
  0..=3 => :frosty
  4..=7 => :cordial
  else  => :friends
}

// What happens when the suitcases are opened, in paragraphs.
pub fn meeting(game: Game, stranger: Owner) -> List<Text> {
  name = first_name(stranger)
  var lines: List<Text> = [greeting(stranger)]
  for secret in game.secrets {
    lines.push(
      "The truth comes out about {secret.day.label} and the {secret.item.noun}. (−{secret.offense.if_hidden})"
    )
  }

  repairs = repairs_in_kit - game.repairs_left
  if game.theirs.things.any(shows_mending) {
    lines.push("{name} runs a thumb over your mending. (+{repairs})")
  } else if repairs > 0 {
    lines.push("{name} reads about your mending on a tag. (+{repairs})")
  }

  wronged = amends.wronged(game.theirs)
  if not wronged.is_empty() {
    nouns = tags.listed(wronged.map(thing => "the {thing.item.noun}"))
    lines.push("{name} has something to say about {nouns}. (−{wronged.sum(amends.grievance)})")
  }

  presents = wronged.filter_map(thing => thing.made_up_with)
  if not presents.is_empty() {
    nouns = tags.listed(presents.map(present => "your {present.item.noun}"))
    made_good = wronged.sum(amends.grievance) - wronged.sum(amends.left)
    lines.push("You give {name} {nouns}. (+{made_good})")
  }

  if latest_reaction(game) is some(words) { lines.push("“{words}”") }
  lines.push(parting(terms(game.goodwill)))
  lines
}

fn latest_reaction(game: Game) -> Text? {
  wronged = try game.last_given()?.given_for
  grievances.reaction(game.theirs.things[try game.theirs.slot_of(wronged)])
}

fn shows_mending(thing: Belonging) -> Bool {
  not thing.is_gone() and thing.marks().any(mark => mark.mended_on is not none)
}

table greeting(stranger: Owner) -> Str {
  :ottoline => "She is much smaller than her messages, and still has her stage eyebrows on. You kneel on the pier and undo the straps."
  :dev      => "He has been there for an hour, in case he was late. You sit on the edge of the fountain and undo the straps."
  else      => "She steps off the boat with heather in her hair, and studies you for some time. You both undo the straps."
}

table parting(how: Terms) -> Str {
  :frosty  => "Everything is counted twice. You part without shaking hands."
  :cordial => "There’s some wincing and some laughing, and you shake hands."
  :friends => "Going through it all takes two hours, and neither of you is in any hurry."
}

pub table postcard(stranger: Owner, how: Terms) -> Str {
  :ottoline | :friends => "Darling. I have been through your pockets and you have been through mine, and that is more than I can say for three husbands. There will be a seat in your name at every first night until one of us drops. Bring nothing. I have a suitcase."
  :ottoline | :cordial => "Dear fellow traveler. My things have clearly had a more eventful week than is usual for them, and I find that I don’t mind as much as I had planned to. Should you ever be in Vienna, you may send up your card."
  :ottoline | :frosty  => "Miss Vane acknowledges the return of her suitcase, and of such of its contents as you could spare. She is writing her memoirs. You are Chapter Nineteen."
  :dev      | :friends => "hi!! so i told Inês the whole thing and she says you’re basically family, and her family agrees, and they don’t agree on anything. whenever there’s a wedding, will you do a speech? you can wear whatever you like. of mine"
  :dev      | :cordial => "hi! got home ok. i keep finding little signs of your week in my stuff, it’s like a very slow magic trick. thanks for being mostly great. if you ever need a magician, 10% off"
  :dev      | :frosty  => "hello. i’ve unpacked. i’m not angry, i’ve just bought a bright orange suitcase with a padlock. i hope the donkey is well. regards, which i have never said to anyone,"
  _         | :friends => "Have reviewed the week. Conclude that you are a friend. Small sample, but the effect is large. Lighthouses attract moths, so will be visiting in June, and every June. Will bring own suitcase. Or yours."
  _         | :cordial => "Equipment received. Losses within the expected range. You are thanked in a footnote, which is more than the Dean is."
  _         | :frosty  => "Inventory complete. There is a small grub that gets into luggage and ruins it from inside. It had no name. It has one now."
}

// What the postcard says of the last present, and of the largest grievance that's left.
pub fn afterthoughts(game: Game, stranger: Owner) -> List<Text> {
  var lines = List<Text>()
  if game.last_given() is some(present) {
    lines.push(voices.say(stranger, :keepsake(present.item.noun), 0))
  }

  if amends.sorest(game.theirs) is some(thing) {
    lines.push(voices.say(stranger, :still_sore(thing.item.noun), 0))
  }

  lines
}

pub fn postscript(game: Game) -> Text? {
  "P.S. I still think about your {(try pined_for(game)).noun}."
}

// The stranger remembers the last thing of yours that saw them to a triumph, unless it's now
// theirs. A scene has the thing as it was that day, so only the suitcase knows if it became a
// present.
fn pined_for(game: Game) -> Item? {
  claim (result is none) == not any scene in game.their_scenes { is_missed(game, scene) }
  claim if result is some(named) {
    any i, scene in game.their_scenes {
      scene.thing?.item == named
        and is_missed(game, scene)
        and not any later in i + 1..game.their_scenes.size {
          is_missed(game, game.their_scenes[later])
        }
    }
  }

  for scene in reverse game.their_scenes {
    if scene.verdict == :triumph
        and scene.thing is some(used)
        and not game.yours.things.any(it => it.item == used.item and it.given_for is not none) {
      return used.item
    }
  }

  none
}

spec fn is_missed(game: Game, scene: Scene) -> Bool {
  scene.verdict == :triumph and scene.thing is some(used) and every thing in game.yours.things {
    if thing.item == used.item { thing.given_for is none }
  }
}

pub fn score(scenes: [Scene]) -> Text {
  count = scenes.count(scene => scene.verdict == :triumph)
  "{count.with_noun("triumph", "triumphs")} out of {scenes.size}"
}

// The whole week as plain text, to send to a friend.
pub fn retelling(game: Game, trip: Trip) -> Text {
  name = trips.full_name(trip.stranger)
  var text = "The Other Person’s Suitcase: {trip.town}\n\nMe, with the things of {name}:\n"
  for scene in game.your_scenes {
    if scene.occasion.day == :big_day { text.add("And with my own again:\n") }
    text.add(diary_line(scene))
  }

  text.add("\n{first_name(trip.stranger)}, with mine:\n")
  for scene in game.their_scenes { text.add(diary_line(scene)) }
  wronged = amends.wronged(game.theirs)
  if not wronged.is_empty() { text.add("\nGrievances at the exchange:\n") }
  for thing in wronged { text.add(grievance_line(thing)) }
  text
}

fn grievance_line(thing: Belonging) -> Text {
  raised = "- The {thing.item.noun}: {grievances.cause(thing)} (−{amends.grievance(thing)})."
  present = thing.made_up_with else return "{raised}\n"
  "{raised} I gave my {present.item.noun} as a present. {tags.balance(thing)}\n"
}

fn diary_line(scene: Scene) -> Text {
  "- {scene.occasion.title}. {tags.method(scene)} {scene.verdict.label}.\n"
}
