// Puts a belonging's history into words, for the luggage tag that's tied to it.
import ../rules/amends
import ../rules/belonging { Belonging, Outing }
import ../rules/item { Item, Owner }
import ../rules/moves { Event, Scene }
import ../rules/occasion { Day, Harm, Occasion }
import ./improvisations { improvisation }
import ./provenance { provenance }
import ./trips { Trip, first_name }

pub data Chapter { heading: Text, story: Text }

// One chapter for each outing, each mark and each repair, with a mark's repair right after it.
// Any amends come last.
pub fn chapters(thing: Belonging, trip: Trip) -> List<Chapter> {
  // Nothing that happened to the item is left off its tag, and each mark has its own story.
  claim result.size
    == thing.outings.size
      + thing.outings.count(outing => outing.mark is not none)
      + thing.outings.count(outing => outing.mark?.mended_on is not none)
      + (if thing.given_for is none { 0 } else { 1 })
      + (if thing.made_up_with is none { 0 } else { 1 })
  claim every outing in thing.outings {
    if outing.mark is some(mark) {
      any chapter in result { chapter.story == mark.mishap.story }
    }
  }

  // A missing thing's tag says where it went, and no repair is left without words.
  claim every outing in thing.outings {
    any chapter in result { chapter.story.starts_with(outing.occasion.title) }
  }

  claim every chapter in result {
    not chapter.story.is_empty()
      or any outing in thing.outings { outing.mark?.mishap.story == chapter.story }
  }

  var told = List<Chapter>()
  for outing in thing.outings {
    told.push(outing_chapter(thing.item, outing, trip))
    mark = outing.mark else continue
    name = harm_name(mark.mishap.harm, thing.item)
    told.push(Chapter { heading: "The {name}", story: mark.mishap.story })
    if mark.mended_on is some(day) {
      story = repair_story(holder(thing.item, day, trip), mark.mishap.harm, day)
      told.push(Chapter { heading: "Mended on {day_name(day)}", story })
    }
  }

  stranger = first_name(trip.stranger)
  if thing.given_for is some(wronged) {
    story = "A present for {stranger}, to make up for the {wronged.noun}."
    told.push(Chapter { heading: "Given away by you at the exchange", story })
  }

  if thing.made_up_with is some(present) {
    story = "You gave {stranger} your {present.item.noun} to make up for it. {balance(thing)}"
    told.push(Chapter { heading: "Amends at the exchange", story })
  }

  told
}

// How a grievance stands after its present.
pub fn balance(thing: Belonging) -> Text {
  left = amends.left(thing)
  if left == 0 { "It’s settled." } else { "The grievance has {left} left." }
}

fn outing_chapter(thing: Item, outing: Outing, trip: Trip) -> Chapter {
  occasion = outing.occasion
  user = holder(thing, occasion.day, trip)
  by = if user == :you { "you" } else { first_name(user) }
  Chapter {
    heading: "{thing.fate(occasion.need).label} by {by} on {day_name(occasion.day)}",
    story: "{occasion.title}. {how(thing, occasion)} {outing.verdict.label}.",
  }
}

// Who had the item on that day.
fn holder(thing: Item, day: Day, trip: Trip) -> Owner {
  if thing.owner == :you and day != :big_day { trip.stranger } else { :you }
}

fn day_name(day: Day) -> Str {
  if day == :big_day { "the big day" } else { day.label }
}

pub fn method(scene: Scene) -> Str {
  thing = scene.thing else return "Went empty-handed."
  how(thing.item, scene.occasion)
}

fn how(thing: Item, occasion: Occasion) -> Str {
  if occasion.other_recipient_of(thing) is some(recipient) { return recipient.method }
  improvisation(thing, occasion.need) else panic("an item is only used for a need that it can meet")
}

pub fn harm_name(harm: Harm, thing: Item) -> Text {
  match harm {
    :stain(spill) => "{spill.name} stain"
    :wound => thing.material.wound
  }
}

// As in "an ink stain" or "a dent".
pub fn a_harm(harm: Harm, thing: Item) -> Text {
  article = if harm is :stain(:ink | :oil) { "an" } else { "a" }
  "{article} {harm_name(harm, thing)}"
}

// A sentence that may be missing, and then the rest.
pub fn led_by(opening: Str?, rest: Str) -> Text {
  if opening is some(sentence) { "{sentence} {rest}" } else { rest }
}

// As in "a, b and c".
pub fn listed(parts: [Text]) -> Text {
  if parts.size < 2 { return parts.join("") }
  "{parts[..parts.size - 1].join(", ")} and {parts[parts.size - 1]}"
}

// The stranger mends on Wednesday and on Saturday, and tries something new the second time.
table repair_story(mender: Owner, harm: Harm, day: Day) -> Str {
  :you      | :wound | _          => "You patched it with the hotel’s sewing kit, which only had red."
  :you      | _      | _          => "You scrubbed it in a basin with a very small soap. A ghost remains."
  :ottoline | :wound | :wednesday => "Ottoline patched it with a piece of the stage curtain, humming."
  :ottoline | :wound | _          => "Ottoline patched it with eyelash glue and part of the swan."
  :ottoline | _      | :wednesday => "Ottoline went at it with cold cream and gin. It has retreated, but not surrendered."
  :ottoline | _      | _          => "Ottoline covered it with stage makeup. It’s invisible from the third row back."
  :dev      | :wound | :wednesday => "Dev patched it, using his invisible thread. It is extremely visible."
  :dev      | :wound | _          => "Inês’s mother took it away from Dev and patched it properly."
  :dev      | _      | :wednesday => "Dev tried to make it disappear. As with most of his tricks, you can see where it went."
  :dev      | _      | _          => "Dev scrubbed it for two hours, while practicing a question."
  :bea      | :wound | :wednesday => "Bea patched it under a microscope, and labeled the patch."
  :bea      | :wound | _          => "Bea patched it with silk. She knew the caterpillars personally."
  :bea      | _      | :wednesday => "Bea treated it with three solvents and a control. It is 60% gone."
  :bea      | _      | _          => "Bea left it overnight with some beetles, who ate the worst of it."
}

// What a scene did to its item, or none if it came back with no new mark.
pub fn aftermath(scene: Scene) -> Text? {
  thing = try scene.thing
  if thing.is_gone() { return "The {thing.item.noun} won’t be coming back." }
  mishap = try scene.occasion.mishap
  "{mishap.story} There’s now {a_harm(mishap.harm, thing.item)} on the {thing.item.noun}."
}

// What the owner has said about an item. For your own things, that's whatever you typed.
pub fn explanation(thing: Belonging, log: [Event]) -> Text? {
  if not thing.is_explained { return none }
  for event in log {
    if event is :explained(about, words) and about == thing.item { return words }
  }

  provenance(thing.item)
}
