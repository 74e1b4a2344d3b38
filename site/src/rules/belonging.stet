// One packed item, and all that has happened to it. Its status and its damage are read off its
// history, so there's no way to stain it, mend it or lose it without a story.
import ./item { Item, Need, Status }
import ./occasion { Day, Harm, Mishap, Occasion, Verdict }

pub data Mark { mishap: Mishap, mended_on: Day? = none }

// `had_a_yes` is whether the owner had agreed to it that day, which you always have for your own.
pub data Outing { occasion: Occasion, verdict: Verdict, mark: Mark?, had_a_yes: Bool }

// One of your things, and what it was worth when you gave it to the stranger.
pub data Present { item: Item, worth: Size }

pub type Belonging {
  pub readonly item: Item,
  pub readonly outings: List<Outing> = [],
  pub is_forbidden: Bool = false,
  pub is_explained: Bool = false,
  pub given_for: Item? = none,        // It became a present, to make up for this thing of theirs.
  pub made_up_with: Present? = none,  // It carried a grievance, and you gave this for it.
}
  // Nothing goes out again once it has been used up or given away.
  claim every i in 0..@outings.size - 1 { @item.fate(@outings[i].occasion.need) == :worn }

pub fn Belonging.new(item: Item) -> Belonging { Belonging { item } }

pub fn Belonging.status(self) -> Status {
  claim (result == :packed) == (@outings.is_empty() and @given_for is none)
  claim if @given_for is not none { result == :given_away }

  if @given_for is not none { return :given_away }
  latest = @outings.last() else return :packed
  @item.fate(latest.occasion.need)
}

pub fn Belonging.is_gone(self) -> Bool {
  claim result == (@status() is :used_up | :given_away)

  @status().is_gone
}

pub fn Belonging.marks(self) -> List<Mark> { @outings.filter_map(outing => outing.mark) }

// How well the item would meet a need in its present state. At 0 it's no use.
pub fn Belonging.rating(self, need: Need) -> Int {
  claim 0 <= result <= @item.merit(need) + 1
  claim if @is_gone() or @item.merit(need) == 0 { result == 0 }
  claim if @status() == :packed { result >= @item.merit(need) }

  // A mark always shows, even after it's mended, and an open tear spoils the item for everything.
  claim every outing in @outings {
    if outing.mark is some(mark) and result > 0 {
      (if need is :dignity | :gift { result < @item.merit(need) })
        and (if mark.mishap.harm == :wound and mark.mended_on is none {
          result < @item.merit(need)
        })
    }
  }

  if @is_gone() or @item.merit(need) == 0 { return 0 }
  max(0, @item.merit(need) + @story_bonus() - @wear(need) - @damage(need))
}

// The numbers are those of "How it works", at the top of the page.
pub proof fn rates_as_explained(thing: Belonging, need: Need) {
  spec merit = thing.item.merit(need)
  spec story = if thing.is_explained { 1 } else { 0 }
  claim if not thing.is_gone() and merit > 0 {
    thing.rating(need) == max(0, merit + story - loss(thing.outings, need))
  }
}

// An open tear takes two off everything. Off dignity and gifts, an open stain takes two, a mended
// mark takes one, and so does having been worn at all.
spec fn loss(outings: [Outing], need: Need) -> Int {
  tears = outings.count(
    it => it.mark is some(Mark { mishap: Mishap { harm: :wound, .. }, mended_on: none })
  )
  stains = outings.count(
    it => it.mark is some(Mark { mishap: Mishap { harm: :stain(_), .. }, mended_on: none })
  )
  repairs = outings.count(it => it.mark?.mended_on is not none)
  if need is :warmth | :string { return 2 * tears }
  2 * tears + 2 * stains + repairs + min(1, outings.size)
}

// People carry a thing differently once they know what it is.
pub fn Belonging.story_bonus(self) -> Int {
  if @is_explained { 1 } else { 0 }
}

pub fn Belonging.wear(self, need: Need) -> Int {
  if need is :dignity | :gift and not @outings.is_empty() { 1 } else { 0 }
}

pub fn Belonging.damage(self, need: Need) -> Int {
  claim result >= 0

  @outings.sum(outing => outing.cost(need))
}

fn Outing.cost(self, need: Need) -> Int {
  mark = @mark else return 0
  mark_cost(mark.mishap.harm, mark.mended_on is not none, need)
}

table mark_cost(harm: Harm, is_mended: Bool, need: Need) -> Int {
  :wound | false | _                 => 2
  _      | false | :dignity or :gift => 2
  _      | true  | :dignity or :gift => 1
  _      | _     | _                 => 0
}

// Takes the item to an occasion. If it comes back, it comes back with the occasion's mishap.
pub fn Belonging.take_to(edit self, occasion: Occasion, had_a_yes: Bool = true) -> Verdict {
  proved require not @is_gone()
  claim result == occasion.verdict(old @rating(occasion.need))
  claim @status() == @item.fate(occasion.need)
  claim @outings.last() is some(latest)
    and latest.occasion == occasion
    and (if not @is_gone() { latest.mark?.mishap == occasion.mishap })

  // However it goes, an outing never does an item any good.
  claim every need: Need { @rating(need) <= old @rating(need) }

  verdict = occasion.verdict(@rating(occasion.need))
  comes_back = @item.fate(occasion.need) == :worn
  mark = if comes_back { occasion.mishap.map(mishap => Mark { mishap }) } else { none }
  @outings.push(Outing { occasion, verdict, mark, had_a_yes })
  verdict
}

pub fn Outing.needs_mending(self) -> Bool { @mark is some(mark) and mark.mended_on is none }

pub fn Belonging.needs_mending(self) -> Bool {
  not @is_gone() and @outings.any(outing => outing.needs_mending())
}

// A mark goes by the index of the outing that left it.
pub fn Belonging.can_mend(self, outing_index: Size) -> Bool {
  not @is_gone() and outing_index < @outings.size and @outings[outing_index].needs_mending()
}

// This is the mark that's mended when nobody chooses one.
pub fn Belonging.oldest_open_mark(self) -> Size {
  proved require @needs_mending()
  claim @can_mend(result) and every earlier in 0..result { not @can_mend(earlier) }

  @outings.find_where(outing => outing.needs_mending()) else panic("it needs mending")
}

// The repair shows, so the mark stays.
pub fn Belonging.mend_mark(edit self, outing_index: Size, day: Day) {
  proved require @can_mend(outing_index)

  if edit @outings[outing_index].mark is some(mark) { mark.mended_on = day }
}
