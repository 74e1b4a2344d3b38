// What the stranger will agree to, and what it costs to do without their agreement.
import ./answers { Permission }
import ./item { Attachment, Item, Need }

pub const max_goodwill = 10
pub const first_goodwill = 4

pub type Goodwill = Int where 0 <= it <= max_goodwill

pub fn shifted(goodwill: Goodwill, change: Int) -> Goodwill {
  (goodwill + change).clamp(0, max_goodwill)
}

// The goodwill that it takes to get a yes, or none if nothing would.
pub fn goodwill_needed(item: Item, need: Need) -> Goodwill? {
  threshold(item.attachment, item.fate(need).is_gone)
}

table threshold(attachment: Attachment, is_for_good: Bool) -> Goodwill? {
  :ordinary  | false => 0
  :ordinary  | true  => 2
  :dear      | false => 5
  :dear      | true  => 8
  :priceless | false => 7
  :priceless | true  => none
}

pub fn would_permit(item: Item, need: Need, goodwill: Goodwill) -> Bool {
  goodwill_needed(item, need) is some(needed) and goodwill >= needed
}

// Owning up always costs less than being found out, but it has to be paid at once.
pub table Offense | if_told: Int | if_hidden: Int {
  liberty         | 0            | 2
  trespass        | 1            | 3
  defiance        | 2            | 4
}

// An item is harmed if it was marked, used up or given away.
pub table offense(permission: Permission, attachment: Attachment, is_harmed: Bool) -> Offense? {
  :granted                           | _         | _     => none
  :refused_today or :refused_earlier | _         | _     => some(:defiance)
  :unasked                           | :ordinary | false => none
  :unasked                           | :ordinary | true  => some(:liberty)
  :unasked                           | _         | _     => some(:trespass)
}

expect would_permit(:helmet, :dignity, 0)
expect not would_permit(:helmet, :gift, 1) and would_permit(:helmet, :gift, 2)
expect not would_permit(:cape, :warmth, 4) and would_permit(:cape, :warmth, 5)
expect not would_permit(:cape, :gift, 7) and would_permit(:cape, :gift, 8)
expect not would_permit(:tiara, :dignity, 6) and would_permit(:tiara, :dignity, 7)
expect not would_permit(:tiara, :gift, max_goodwill)
