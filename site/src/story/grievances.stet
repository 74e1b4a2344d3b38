// Puts a grievance into words.
import ../rules/amends
import ../rules/belonging { Belonging }
import ./tags
import ./voices { Line }

// What the grievance is over, as in "Monday’s tear" or "given away on Wednesday".
pub fn cause(thing: Belonging) -> Text {
  tags.listed(amends.causes(thing).map(outing => {
    day = outing.occasion.day.label
    mark = outing.mark else return "{thing.status().label.lower_ascii()} on {day}"
    "{day}’s {tags.harm_name(mark.mishap.harm, thing.item)}"
  }))
}

// What its owner has to say. `turn` is its place among the grievances, and varies the wording.
pub fn complaint(thing: Belonging, turn: Size) -> Text {
  noun = thing.item.noun
  line: Line = if not thing.is_gone() {
    :you_marked(noun)
  } else if thing.item.attachment == :priceless {
    :heartbroken
  } else if thing.status() == :used_up {
    :you_used_up(noun)
  } else {
    :you_gave(noun)
  }

  voices.say(thing.item.owner, line, turn)
}

// What its owner says to the present that you gave for it.
pub fn reaction(thing: Belonging) -> Text? {
  noun = (try thing.made_up_with).item.noun
  line: Line = if amends.left(thing) == 0 { :appeased(noun) } else { :consoled(noun) }
  voices.say(thing.item.owner, line, 0)
}
