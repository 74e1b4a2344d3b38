// The stranger's answers when you ask to use their things, and where those leave you.
import ./item { Item, Need }
import ./occasion { Day, Occasion }

pub data Answer { day: Day, item: Item, need: Need, is_granted: Bool }

// A yes is for the day, and a no lasts until a yes lifts it.
pub type Permission = unasked | granted | refused_today | refused_earlier

// Where you stand on taking a thing to today's occasion. The latest answer that bears on that use
// is the one that counts.
pub fn permission(answers: [Answer], thing: Item, today: Occasion) -> Permission {
  claim (result is :refused_today | :refused_earlier) == a_no_stands(answers, thing, today.need)

  latest = answers.last_where(answer => answer.bears_on(thing, today.need)) else return :unasked
  standing(latest.is_granted, latest.day == today.day)
}

fn Answer.bears_on(self, thing: Item, need: Need) -> Bool {
  @item == thing and settles(@is_granted, thing.fate(@need).is_gone, thing.fate(need).is_gone)
}

// Whether an answer about one use of an item settles another. A no to parting with it doesn't
// cover a loan, and a yes to a loan doesn't lift a no to parting.
table settles(is_granted: Bool, was_asked_for_good: Bool, is_used_for_good: Bool) -> Bool {
  false | true  | false => false
  true  | false | true  => false
  _     | _     | _     => true
}

table standing(is_granted: Bool, is_from_today: Bool) -> Permission {
  true  | true  => :granted
  true  | false => :unasked
  false | true  => :refused_today
  false | false => :refused_earlier
}

// There's a no that covers this use, and no yes has lifted it since. A no to a loan covers every
// use, and a yes to parting lifts every no. Any other answer is about its own kind of use.
pub spec fn a_no_stands(answers: [Answer], thing: Item, need: Need) -> Bool {
  any i, no in answers {
    not no.is_granted
      and no.item == thing
      and (is_loan(thing, no.need) or not is_loan(thing, need))
      and not any later in i + 1..answers.size {
        answers[later].is_granted
          and answers[later].item == thing
          and (is_loan(thing, need) or not is_loan(thing, answers[later].need))
      }
  }
}

spec fn is_loan(thing: Item, need: Need) -> Bool { thing.fate(need) == :worn }
