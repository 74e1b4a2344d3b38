// Whisky is no gift for a boy of eleven, so Bea takes it to his father. That changes the words and
// the picture, and nothing in the rules.
import ../rules/item { Item }
import ../rules/occasion { Company, Occasion }

pub fn is_for_father(thing: Item, occasion: Occasion) -> Bool {
  thing == :whisky and occasion.company == :boy
}

// Who is at an occasion, when this is what's brought to it.
pub fn company(brought: Item?, occasion: Occasion) -> Company {
  if brought is some(thing) and is_for_father(thing, occasion) { :father } else { occasion.company }
}

// This goes before what the page says of a request. It's empty for any other gift.
pub fn aside(thing: Item, occasion: Occasion) -> Str {
  if is_for_father(thing, occasion) { "It’s for the boy’s father. " } else { "" }
}

pub const preamble = "This one is for the boy’s father, who has the last word on the boat."
pub const method = "Handed the whisky to the boy’s father, who sent his son down to the boat."
