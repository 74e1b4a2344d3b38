import ../rules/belonging { Present }
import ../rules/item { Item, Need }
import ../rules/occasion { Day }
import ../rules/samples { calling_for }

fn taken(item: Item, need: Need) -> Belonging {
  var thing = Belonging(item)
  _ = thing.take_to(calling_for(need, harm: some(:wound)), had_a_yes: false)
  thing
}

test "a grievance's cause names just the uses that had no yes" {
  var cardigan = taken(:cardigan, :warmth)
  for (day, had_a_yes) in [(Day.tuesday, true), (Day.thursday, false)] {
    _ = cardigan.take_to(
      calling_for(:warmth, harm: some(:stain(:oil)), day: day),
      had_a_yes: had_a_yes,
    )
  }

  expect cause(cardigan) == "Monday’s hole and Thursday’s oil stain"
  _ = cardigan.take_to(calling_for(:string, day: :friday), had_a_yes: false)
  expect cause(cardigan) == "used up on Friday"
}

test "every complaint names its thing, and a loss isn't put in the words for a mark" {
  for item in Item.all.filter(it => it.owner != :you and it.attachment != :ordinary) {
    name = if item == :ring { "ring" } else { item.noun.cut_last(' ').1 else item.noun }
    for turn in 0..4 {
      said = Need.all.map(need => (item.fate(need).is_gone, complaint(taken(item, need), turn)))
      expect said.all(((_, words)) => words.contains(name))
      expect not said.any(((is_gone, words)) => said.has((not is_gone, words)))
    }
  }
}

test "losing the tiara, the ring and the notebook each gets words of its own" {
  expect complaint(taken(:tiara, :gift), 0).contains("My mother")
  expect complaint(taken(:ring, :gift), 1).contains("my grandmother’s ring")
  expect complaint(taken(:notebook, each(Need.gift, :warmth, :string)), 2).contains("Miss Tulloch")

  // Those words are the only ones that each stranger has for a priceless thing.
  expect Item.all.filter(it => it.attachment == :priceless) == [:tiara, :ring, :notebook]
}

test "each stranger answers a present in their own words, and differently if some is left" {
  var answers = Set<Text>()
  for item in [Item.tiara, :ring, :notebook] {
    var thing = taken(item, :gift)
    expect reaction(thing) is none
    for worth in [5, 6] {
      thing.made_up_with = Present { item: :bear, worth }
      answers.add(try reaction(thing))
    }
  }

  expect answers.size == 6
  for words in answers { expect words.contains("our one-eyed bear") }
}
