// An occasion is one day's problem for one traveler.
import ./item { Item, Need }

// The bags are exchanged after Sunday, so the big day is the only one that's spent with your
// own.
pub table Day | label: Str {
  monday      | "Monday"
  tuesday     | "Tuesday"
  wednesday   | "Wednesday"
  thursday    | "Thursday"
  friday      | "Friday"
  saturday    | "Saturday"
  sunday      | "Sunday"
  big_day     | "The big day"
}

pub table Verdict | label: Str {
  disaster        | "A disaster"
  scrape          | "Scraped by"
  triumph         | "A triumph"
}

pub table Spill | color: Literal {
  beetroot      | "#a3195b"
  cocoa         | "#5d3620"
  wine          | "#76142f"
  paint         | "#2fa36b"
  ink           | "#22318f"
  mud           | "#6b4f24"
  oil           | "#35322a"
  custard       | "#e9b416"
}

pub type Harm = stain(Spill) | wound

// What happens to whatever is brought along, and how.
pub data Mishap { harm: Harm, story: Literal }

pub type Place =
  | harbor
  | parlor
  | theater
  | night
  | hillside
  | square
  | chapel
  | lighthouse
  | lighthouse_by_night
  | lighthouse_in_sleet

// Who or what is there with the traveler. Minor parts share a case that fits them all.
pub type Company =
  | nobody
  | girl
  | boy
  | father
  | young_woman
  | young_man
  | woman
  | gentleman
  | official
  | skipper
  | bishop
  | old_woman
  | old_man
  | ines
  | sister
  | wedding
  | brothers
  | family
  | commissioners
  | committee
  | crowd
  | reindeer
  | donkey
  | sheep
  | swan
  | moth
  | bunting
  | bell
  | tomatoes
  | foghorn
  | trap

// Somebody who gets one particular gift, in place of an occasion's company. That changes the words
// and the picture, and nothing in the rules.
pub data Recipient {
  gift: Item,
  company: Company,
  preamble: Literal,  // The stranger's request begins with this.
  note: Literal,      // The page's own words about that request begin with this.
  method: Literal,    // How the gift is handed over.
}

pub type Bar = Int where 3 <= it <= 6

pub data Occasion {
  day: Day,
  title: Literal,
  need: Need,
  bar: Bar,  // The rating that it takes to triumph.
  mishap: Mishap? = none,
  place: Place,
  company: Company = :nobody,
  other_recipient: Recipient? = none,
  setup: Literal,
  triumph: Literal,
  scrape: Literal,
  disaster: Literal,
}

// How the occasion goes with an item of this rating. Empty hands have a rating of 0.
pub fn Occasion.verdict(self, rating: Int) -> Verdict {
  claim (result == :triumph) == (rating >= @bar)
  claim (result == :scrape) == (1 <= @bar - rating <= 2)
  claim if rating <= 0 { result == :disaster }

  if rating >= @bar { :triumph } else if rating >= @bar - 2 { :scrape } else { :disaster }
}

pub fn Occasion.outcome(self, verdict: Verdict) -> Literal {
  match verdict {
    :triumph => @triumph
    :scrape => @scrape
    :disaster => @disaster
  }
}

// Returns none unless this thing would go to somebody other than the usual company.
pub fn Occasion.other_recipient_of(self, brought: Item?) -> Recipient? {
  recipient = try @other_recipient
  if recipient.gift == brought { recipient } else { none }
}

// Who is there, when this is what's brought.
pub fn Occasion.company_for(self, brought: Item?) -> Company {
  @other_recipient_of(brought)?.company else @company
}
