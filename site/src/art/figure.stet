// A person, with their feet at the origin and their head at (0, -138), and what they have brought.
import ../rules/belonging { Belonging }
import ../rules/item { Item, Need, Owner }
import ../rules/occasion { Verdict }
import ./pen { Cord }
import ./things { ItemDrawing }

pub table Look | skin: Literal | hair: Literal | shirt: Literal | legs: Literal
    | has_glasses: Bool {
  you      | "#e8b48a" | "#6b4a33" | "#e4e0d8" | "#4f6b9d" | false
  ottoline | "#f7d9c4" | "#d9d2e6" | "#8f2c5a" | "#3a3550" | false
  dev      | "#b57a4c" | "#2b2433" | "#7fc7d9" | "#6d6577" | false
  bea      | "#7f5236" | "#a9a5ae" | "#7d9a52" | "#8c7550" | true
  elder    | "#f0cdb0" | "#fffefb" | "#7b5f9e" | "#4a4466" | true
  official | "#eab596" | "#8b8794" | "#2f3a5c" | "#2f3a5c" | false
  youth    | "#d9a070" | "#8a3d22" | "#f0c654" | "#1f9a8b" | false
}

pub table look_of(owner: Owner) -> Look {
  :you      => :you
  :ottoline => :ottoline
  :dev      => :dev
  :bea      => :bea
}

table haircut(look: Look) -> Str {
  :you      => "M-26-138q-8-30 18-30l6-6 4 6q30-2 24 30-6-8-8-16-18 10-36 2-2 8-8 14z"
  :ottoline => "M-26-134q-14-24 6-32-2-22 20-22t20 22q20 8 6 32-4-18-26-20-22 2-26 20z"
  :dev      => "M-26-138q-6-26 12-28 14-16 34-8-2 4 0 8 10 6 6 28-4-12-10-16-16 6-32 0-6 4-10 16z"
  :bea      => "M-26-140q-10-14 2-20 2-12 16-10 8-6 16 0 14-2 16 10 12 6 2 20-6-16-26-16t-26 16z"
  :elder    => "M-25-134q-12-8-3-18 0-12 14-12 14-10 28 0 14 0 14 12 9 10-3 18-2-20-25-22-23 2-25 22z"
  :official => "M-25-132q-8-12 3-22l3 14zM25-132q8-12-3-22l-3 14zM-13-128q6-9 13-4 7-5 13 4z"
  :youth    => "M-28-122q-10-46 28-46t28 46q-6-12-6-28-22 4-44 0 0 16-6 28z"
}

// The mood is none until the occasion is over.
table mouth(mood: Verdict?) -> Str {
  none            => "M-5-123h10"
  some(:triumph)  => "M-10-126q10 14 20 0z"
  some(:scrape)   => "M-9-123q3-4 6 0t6 0 6 0"
  some(:disaster) => "M-8-120q8-9 16 0"
}

// An item goes under the head, over it, or in the hand. x and y are where its center goes.
type Layer = under | over | held
type Fit { layer: Layer, x: Int = 0, y: Int, scale: F64 }

const in_hand = Fit { layer: :held, x: 62, y: -108, scale: 0.66 }

table worn_fit(item: Item) -> Fit {
  :overcoat or :suit or :jumper or :bathrobe or :raincoat or :cape => Fit { layer: :under, y: -74, scale: 1.0 }
  :kaftan or :tailcoat or :cardigan or :gown or :sheet or :dress => Fit { layer: :under, y: -74, scale: 1.0 }
  :rabbit_suit                      => Fit { layer: :under, y: -108, scale: 1.9 }
  :waders                           => Fit { layer: :under, y: -56, scale: 1.3 }
  :corset                           => Fit { layer: :under, y: -78, scale: 0.8 }
  :boa or :hankies or :balloons     => Fit { layer: :under, y: -90, scale: 0.85 }
  :tie or :pearls or :medal         => Fit { layer: :under, y: -90, scale: 0.56 }
  :hot_bottle or :bear or :specimen => Fit { layer: :under, y: -80, scale: 0.55 }
  :brogues                          => Fit { layer: :under, y: -18, scale: 0.62 }
  :scarf                            => Fit { layer: :over, y: -92, scale: 0.75 }
  :bow_tie                          => Fit { layer: :over, y: -106, scale: 0.42 }
  :sunglasses                       => Fit { layer: :over, y: -141, scale: 0.6 }
  :balaclava                        => Fit { layer: :over, y: -132, scale: 1.02 }
  :wig                              => Fit { layer: :over, y: -134, scale: 0.9 }
  :head_torch                       => Fit { layer: :over, y: -162, scale: 0.62 }
  :tea_cozy or :helmet              => Fit { layer: :over, y: -172, scale: 0.74 }
  :top_hat                          => Fit { layer: :over, y: -180, scale: 0.8 }
  :tiara                            => Fit { layer: :over, y: -174, scale: 0.6 }
  :umbrella                         => Fit { layer: :held, x: 64, y: -136, scale: 1.05 }
  else                              => in_hand
}

fn fit_for(item: Item, need: Need) -> Fit {
  if need is :warmth | :dignity { worn_fit(item) } else { in_hand }
}

pub view Figure(look: Look, mood: Verdict?, thing: Belonging? = none, need: Need = :gift) {
  layer = thing.map(it => fit_for(it.item, need).layer)

  <g data-look={look.name}>
    <Body look={look} is_holding={layer == some(:held)}/>
    if layer == some(:under) { <Fitted thing={thing} need={need}/> }
    <Head look={look} mood={mood}/>
    if layer is some(:over | :held) { <Fitted thing={thing} need={need}/> }
  </g>
}

view Fitted(thing: Belonging?, need: Need) {
  brought = thing else return
  fit = fit_for(brought.item, need)

  <g transform="translate({fit.x} {fit.y}) scale({fit.scale}) translate(-50 -50)">
    <ItemDrawing item={brought.item} marks={brought.marks()}/>
  </g>
}

view Body(look: Look, is_holding: Bool) {
  <ellipse rx="38" ry="6" fill="rgb(43 36 51 / 0.2)" stroke="none"/>
  <Cord color={look.legs} width={15} path="M-10-56v46M10-56v46"/>
  <path fill="#3d2a22" d="M-2 0v-10h-14q-10 2-10 10zM2 0v-10h14q10 2 10 10z"/>
  <Cord color={look.skin} width={8} path="M-22-102-37-52"/>
  <Cord
    color={look.skin}
    width={8}
    path={if is_holding { "M22-102l14 26 16-12" } else { "M22-102 37-52" }}
  />
  <path fill={look.shirt} d="M-10-113-26-107l-9 22 13 4v31h44v-31l13-4-9-22-16-6z"/>
  if look == :dev {
    <ellipse cy="-82" rx="11" ry="13" fill="#fffefb"/>
    <circle cy="-80" r="5" fill="#fbd03b"/>
  }
  if look == :official { <path fill="#f0c654" d="M-20-108l42 46v10l-48-50z"/> }
}

pub view Head(look: Look, mood: Verdict?) {
  <circle cy="-138" r="26" fill={look.skin}/>
  <path fill={look.hair} d={haircut(look)}/>
  <path stroke-width="4.5" d="M-9-139h0M9-139h0"/>
  if look.has_glasses {
    <path stroke-width="1.8" d="M-2-139a7.5 7.5 0 1 0 0 .1h4a7.5 7.5 0 1 0 0-.1"/>
  }
  <path fill={if mood == some(:triumph) { "#fffefb" } else { "none" }} d={mouth(mood)}/>
}
