// Everything that anyone can pack, and what each thing is good for when it's new.
import json { Json }

pub table Need | label: Str | phrase: Str {
  warmth       | "Warmth"   | "warmth"
  dignity      | "Dignity"  | "dignity"
  gift         | "Gift"     | "a gift"
  string       | "String"   | "a length of string"
}

// An item is always in exactly one of these four states.
pub table Status | label: Str   | is_gone: Bool {
  packed         | "Packed"     | false
  worn           | "Worn"       | false
  used_up        | "Used up"    | true
  given_away     | "Given away" | true
}

pub type Owner = you | ottoline | dev | bea
pub type Attachment = ordinary | dear | priceless

// What a thing is made of decides which uses it survives, and what rough handling leaves on it.
pub table Material | wound: Str {
  cloth            | "tear"
  yarn             | "hole"
  paper            | "rip"
  solid            | "dent"
  supply           | "dent"
}

pub type Merit = Int where 0 <= it <= 5

pub table Item | noun: Str | owner: Owner | material: Material | warmth: Merit | dignity: Merit
    | gift: Merit | string: Merit | attachment: Attachment = :ordinary {
  overcoat    | "wool overcoat"    | :you      | :cloth  | 5 | 3 | 2 | 1
  suit        | "good suit"        | :you      | :cloth  | 2 | 5 | 1 | 0
  jumper      | "knitted jumper"   | :you      | :yarn   | 5 | 1 | 2 | 4 | :dear
  dress       | "sequin dress"     | :you      | :cloth  | 1 | 4 | 3 | 0
  bathrobe    | "bathrobe"         | :you      | :cloth  | 4 | 1 | 1 | 3
  raincoat    | "raincoat"         | :you      | :cloth  | 3 | 1 | 1 | 2
  scarf       | "long scarf"       | :you      | :yarn   | 4 | 2 | 3 | 4
  tie         | "silk tie"         | :you      | :cloth  | 1 | 4 | 3 | 3
  socks       | "walking socks"    | :you      | :yarn   | 3 | 0 | 1 | 2
  brogues     | "brogues"          | :you      | :solid  | 1 | 4 | 0 | 4
  tea_cozy    | "tea cozy"         | :you      | :yarn   | 3 | 2 | 3 | 2
  sunglasses  | "sunglasses"       | :you      | :solid  | 0 | 3 | 2 | 0
  watch       | "wind-up watch"    | :you      | :solid  | 0 | 5 | 5 | 1 | :dear
  pearls      | "fake pearls"      | :you      | :yarn   | 0 | 4 | 3 | 3
  umbrella    | "umbrella"         | :you      | :cloth  | 2 | 3 | 2 | 0
  hot_bottle  | "hot-water bottle" | :you      | :solid  | 4 | 0 | 2 | 0
  whisky      | "whisky"           | :you      | :supply | 4 | 1 | 5 | 0
  chocolates  | "chocolates"       | :you      | :supply | 1 | 0 | 4 | 1
  floss       | "dental floss"     | :you      | :supply | 0 | 1 | 0 | 4
  charger     | "spare charger"    | :you      | :solid  | 1 | 0 | 1 | 3
  novel       | "fat novel"        | :you      | :paper  | 2 | 3 | 3 | 0
  bear        | "one-eyed bear"    | :you      | :cloth  | 2 | 0 | 5 | 1 | :dear
  ukulele     | "ukulele"          | :you      | :solid  | 0 | 1 | 4 | 4 | :dear
  kite        | "kite"             | :you      | :paper  | 0 | 0 | 4 | 5
  cape        | "fur cape"         | :ottoline | :cloth  | 5 | 4 | 3 | 0 | :dear
  boa         | "feather boa"      | :ottoline | :yarn   | 3 | 3 | 2 | 3
  helmet      | "horned helmet"    | :ottoline | :solid  | 2 | 4 | 3 | 0
  tiara       | "tiara"            | :ottoline | :solid  | 0 | 5 | 5 | 0 | :priceless
  gloves      | "opera gloves"     | :ottoline | :cloth  | 2 | 3 | 2 | 2
  corset      | "corset"           | :ottoline | :cloth  | 1 | 3 | 0 | 4
  wig         | "plaited wig"      | :ottoline | :yarn   | 3 | 2 | 0 | 4
  lozenges    | "lozenges"         | :ottoline | :supply | 2 | 0 | 2 | 0
  portrait    | "signed photo"     | :ottoline | :paper  | 1 | 0 | 3 | 0
  fan         | "painted fan"      | :ottoline | :paper  | 0 | 3 | 4 | 1 | :dear
  kaftan      | "kaftan"           | :ottoline | :cloth  | 3 | 3 | 2 | 2
  metronome   | "metronome"        | :ottoline | :solid  | 0 | 1 | 4 | 0 | :dear
  top_hat     | "top hat"          | :dev      | :solid  | 2 | 5 | 3 | 0 | :dear
  hankies     | "knotted hankies"  | :dev      | :cloth  | 2 | 1 | 2 | 4
  tailcoat    | "tailcoat"         | :dev      | :cloth  | 3 | 4 | 1 | 0
  rabbit_suit | "rabbit suit"      | :dev      | :cloth  | 4 | 0 | 2 | 1
  ring        | "ring in a box"    | :dev      | :solid  | 0 | 4 | 5 | 0 | :priceless
  balloons    | "long balloons"    | :dev      | :supply | 1 | 0 | 3 | 3
  cards       | "playing cards"    | :dev      | :paper  | 1 | 1 | 3 | 0
  wand        | "magic wand"       | :dev      | :solid  | 0 | 3 | 2 | 0
  chicken     | "rubber chicken"   | :dev      | :solid  | 0 | 0 | 3 | 3
  pickle      | "lime pickle"      | :dev      | :supply | 4 | 0 | 4 | 0 | :dear
  bow_tie     | "bow tie"          | :dev      | :cloth  | 0 | 3 | 2 | 2
  cardigan    | "cardigan"         | :dev      | :yarn   | 4 | 2 | 2 | 4 | :dear
  waders      | "waders"           | :bea      | :cloth  | 4 | 1 | 1 | 3
  net         | "moth net"         | :bea      | :yarn   | 0 | 2 | 2 | 4
  head_torch  | "head torch"       | :bea      | :solid  | 1 | 1 | 3 | 3
  gown        | "doctoral gown"    | :bea      | :cloth  | 3 | 5 | 1 | 2 | :dear
  sheet       | "white sheet"      | :bea      | :cloth  | 3 | 3 | 1 | 4
  treacle     | "rum treacle"      | :bea      | :supply | 3 | 0 | 3 | 0
  notebook    | "old notebook"     | :bea      | :paper  | 2 | 4 | 4 | 1 | :priceless
  lens        | "brass lens"       | :bea      | :solid  | 1 | 3 | 4 | 2 | :dear
  balaclava   | "balaclava"        | :bea      | :yarn   | 4 | 0 | 1 | 3
  mint_cake   | "mint cake"        | :bea      | :supply | 3 | 0 | 2 | 0
  medal       | "gold medal"       | :bea      | :solid  | 0 | 4 | 3 | 2
  specimen    | "framed moth"      | :bea      | :solid  | 0 | 2 | 5 | 0 | :dear
}

pub Item is Json

pub fn Item.label(self) -> Text { @noun[..1].upper_ascii() + @noun[1..] }

// Whether it's dear or priceless to its owner.
pub fn Item.is_precious(self) -> Bool { @attachment != :ordinary }

pub fn Item.merit(self, need: Need) -> Merit {
  match need {
    :warmth => @warmth
    :dignity => @dignity
    :gift => @gift
    :string => @string
  }
}

// What becomes of the item when it's used to meet this need.
pub fn Item.fate(self, need: Need) -> Status {
  claim result != :packed
  claim (result == :given_away) == (need == :gift)

  fate_of(@material, need)
}

table fate_of(material: Material, need: Need) -> Status {
  _               | :gift   => :given_away
  :supply         | _       => :used_up
  :yarn or :paper | :string => :used_up
  :paper          | :warmth => :used_up
  _               | _       => :worn
}

pub fn owned_by(owner: Owner) -> List<Item> {
  claim result.all_distinct(item => item)

  Item.all.filter(item => item.owner == owner)
}

expect Item.scarf.fate(:warmth) == :worn
expect Item.scarf.fate(:string) == :used_up
expect Item.tie.fate(:string) == :worn
expect Item.novel.fate(:warmth) == :used_up
expect Item.novel.fate(:dignity) == :worn
expect Item.whisky.fate(:dignity) == :used_up
expect Item.whisky.fate(:gift) == :given_away
expect [Owner.you, :ottoline, :dev, :bea].map(owner => owned_by(owner).size) == [24, 12, 12, 12]
