// The three flights. Each has your week, and a stranger on the same plane with a week of their own.
import json { Json }
import ../rules/game { Game, Schedule }
import ../rules/item { Item, Owner, owned_by }
import ../rules/suitcase { Suitcase, capacity, is_freshly_packed }
import ./santa_ilda
import ./skarvoy
import ./st_orran

pub table Trip | town: Str    | code: Str | errand: Str             | stranger: Owner {
  skarvoy      | "Skarvøy"    | "SKV"     | "Your sister’s wedding" | :ottoline
  santa_ilda   | "Santa Ilda" | "ILD"     | "An aunt’s odd will"    | :dev
  st_orran     | "St Orran"   | "ORR"     | "A job at a lighthouse" | :bea
}

pub Trip is Json

pub table premise(trip: Trip) -> Str {
  :skarvoy    => "Your sister is marrying into a herring family, well inside the Arctic Circle. You have a week to make a good impression, and then you walk her down the aisle."
  :santa_ilda => "Great-aunt Ilda has left you her house, provided that the village can stand you for a week. Then you call on her oldest friend, who has the key."
  :st_orran   => "The last staffed lighthouse in the country needs a keeper, and you have exaggerated on the form. There’s a week’s trial, and then a night alone with the lamp."
}

pub table schedule(trip: Trip) -> Schedule {
  :skarvoy    => skarvoy.schedule
  :santa_ilda => santa_ilda.schedule
  :st_orran   => st_orran.schedule
}

pub table full_name(owner: Owner) -> Str {
  :you      => "You"
  :ottoline => "Ottoline Vane"
  :dev      => "Dev Raman"
  :bea      => "Dr. Bea Okafor"
}

pub table first_name(owner: Owner) -> Str {
  :you      => "You"
  :ottoline => "Ottoline"
  :dev      => "Dev"
  :bea      => "Bea"
}

// Returns none unless these are twelve different things from your own wardrobe.
pub fn set_off(trip: Trip, packed: [Item]) -> Game? {
  claim (result is not none)
    == (packed.size == capacity
      and packed.all_distinct(item => item)
      and every thing in packed { thing.owner == :you })

  // A week starts with no bans, no stories and no damage.
  claim if result is some(game) {
    is_freshly_packed(game.yours, packed)
      and is_freshly_packed(game.theirs, owned_by(trip.stranger))
      and game.schedule == schedule(trip)
      and game.phase == :carousel
  }

  proof owns_a_dozen(trip)
  if packed.any(thing => thing.owner != :you) { return none }
  Game(schedule(trip), try Suitcase.pack(packed), try Suitcase.pack(owned_by(trip.stranger)))
}

proof fn owns_a_dozen(trip: Trip) { claim owned_by(trip.stranger).size == capacity }
