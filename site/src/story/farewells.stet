// How things stand between you at the end of the week.
import ../rules/game { Game, repairs_in_kit }
import ../rules/item { Owner }
import ../rules/manners { Goodwill }
import ./trips { first_name }

pub type Terms = frosty | cordial | friends

pub table terms(goodwill: Goodwill) -> Terms {
  0..=3 => :frosty
  4..=7 => :cordial
  else  => :friends
}

// What happens when the suitcases are opened, in paragraphs.
pub fn meeting(game: Game, stranger: Owner) -> List<Text> {
  name = first_name(stranger)
  var lines: List<Text> = [greeting(stranger)]
  for secret in game.secrets {
    lines.push(
      "The truth comes out about {secret.day.label} and the {secret.item.noun}. (−{secret.offense.if_hidden})"
    )
  }

  repairs = repairs_in_kit - game.repairs_left
  if repairs > 0 {
    lines.push("{name} runs a thumb over your mending. (+{repairs})")
  }

  lines.push(parting(terms(game.goodwill)))
  lines
}

table greeting(stranger: Owner) -> Str {
  :ottoline => "She is much smaller than her messages, and still has her stage eyebrows on. You kneel on the pier and undo the straps."
  :dev      => "He has been there for an hour, in case he was late. You sit on the edge of the fountain and undo the straps."
  else      => "She steps off the boat with heather in her hair, and studies you for some time. You both undo the straps."
}

table parting(how: Terms) -> Str {
  :frosty  => "Everything is counted twice. You part without shaking hands."
  :cordial => "There's some wincing and some laughing, and you shake hands."
  :friends => "Going through it all takes two hours, and neither of you is in any hurry."
}
