// A person, with their feet at the origin and their head at (0, -138), and what they have brought.
import ../rules/belonging { Belonging }
import ../rules/item { Item, Need }
import ../rules/occasion { Verdict }
import ./looks { BackHair, Features, Look, Outfit, haircut }
import ./pen { Cord }
import ./things { ItemDrawing }

// The mood is none until the occasion is over.
table mouth(mood: Verdict?) -> Str {
  none            => "M-5-123h10"
  some(:triumph)  => "M-10-126q10 14 20 0z"
  some(:scrape)   => "M-9-123q3-4 6 0t6 0 6 0"
  some(:disaster) => "M-8-120q8-9 16 0"
}

// An item goes under the head, over it, or in the hand. x and y are where its center goes.
type Layer = under | over | held
type Fit { layer: Layer, x: Int = 0, y: Int, scale: F64 }

const in_hand = Fit { layer: :held, x: 62, y: -108, scale: 0.66 }

table worn_fit(item: Item) -> Fit {
  :overcoat or :suit or :jumper or :bathrobe or :raincoat or :cape => Fit { layer: :under, y: -74, scale: 1.0 }
  :kaftan or :tailcoat or :cardigan or :gown or :sheet or :dress => Fit { layer: :under, y: -74, scale: 1.0 }
  :rabbit_suit                      => Fit { layer: :under, y: -108, scale: 1.9 }
  :waders                           => Fit { layer: :under, y: -56, scale: 1.3 }
  :corset                           => Fit { layer: :under, y: -78, scale: 0.8 }
  :boa or :hankies or :balloons     => Fit { layer: :under, y: -90, scale: 0.85 }
  :tie or :pearls or :medal         => Fit { layer: :under, y: -90, scale: 0.56 }
  :hot_bottle or :bear or :specimen => Fit { layer: :under, y: -80, scale: 0.55 }
  :brogues                          => Fit { layer: :under, y: -18, scale: 0.62 }
  :scarf                            => Fit { layer: :over, y: -92, scale: 0.75 }
  :bow_tie                          => Fit { layer: :over, y: -106, scale: 0.42 }
  :sunglasses                       => Fit { layer: :over, y: -141, scale: 0.6 }
  :balaclava                        => Fit { layer: :over, y: -132, scale: 1.02 }
  :wig                              => Fit { layer: :over, y: -134, scale: 0.9 }
  :head_torch                       => Fit { layer: :over, y: -162, scale: 0.62 }
  :tea_cozy or :helmet              => Fit { layer: :over, y: -172, scale: 0.74 }
  :top_hat                          => Fit { layer: :over, y: -180, scale: 0.8 }
  :tiara                            => Fit { layer: :over, y: -174, scale: 0.6 }
  :umbrella                         => Fit { layer: :held, x: 64, y: -136, scale: 1.05 }
  else                              => in_hand
}

fn fit_for(item: Item, need: Need) -> Fit {
  if need is :warmth | :dignity { worn_fit(item) } else { in_hand }
}

pub type Pose = standing | offering_a_hand | napping

pub view Figure(
  look: Look,
  mood: Verdict?,
  thing: Belonging? = none,
  need: Need = :gift,
  pose: Pose = :standing,
) {
  layer = thing.map(it => fit_for(it.item, need).layer)

  <g data-look={look.name}>
    <BackHair look={look}/>
    <g class="body">
      <Body look={look} is_holding={layer == some(:held)} is_offering={pose == :offering_a_hand}/>
    </g>
    if layer == some(:under) { <Fitted thing={thing} need={need}/> }
    <Head look={look} mood={mood} is_asleep={pose == :napping}/>
    if layer is some(:over | :held) { <Fitted thing={thing} need={need}/> }
  </g>
}

view Fitted(thing: Belonging?, need: Need) {
  brought = thing else return
  fit = fit_for(brought.item, need)

  <g transform="translate({fit.x} {fit.y}) scale({fit.scale}) translate(-50 -50)">
    <ItemDrawing item={brought.item} marks={brought.marks()}/>
  </g>
}

view Body(look: Look, is_holding: Bool, is_offering: Bool) {
  <ellipse rx="38" ry="6" fill="rgb(43 36 51 / 0.2)" stroke="none"/>
  <Cord color={look.legs} width={15} path="M-10-56v46M10-56v46"/>
  <path fill="#3d2a22" d="M-2 0v-10h-14q-10 2-10 10zM2 0v-10h14q10 2 10 10z"/>
  if is_offering {
    <Cord color={look.skin} width={8} path="M-22-102l-14 26-14-10"/>
    <g data-thing="hand">
      <Cord color={look.skin} width={4} path="M-52-87l-16-8"/>
      <circle fill={look.skin} cx="-50" cy="-86" r="7"/>
    </g>
  } else {
    <Cord color={look.skin} width={8} path="M-22-102-37-52"/>
  }
  <Cord
    color={look.skin}
    width={8}
    path={if is_holding { "M22-102l14 26 16-12" } else { "M22-102 37-52" }}
  />
  <path fill={look.shirt} d="M-10-113-26-107l-9 22 13 4v31h44v-31l13-4-9-22-16-6z"/>
  <Outfit look={look}/>
}

pub view Head(look: Look, mood: Verdict?, is_asleep: Bool = false) {
  <circle class="face" cy="-138" r="26" fill={look.skin}/>
  <path fill={look.hair} d={haircut(look)}/>
  <Features look={look}/>
  if is_asleep {
    <path d="M-13-139q4 4 8 0M5-139q4 4 8 0M-34-172h8l-8 9h8M-52-188h11l-11 12h11"/>
  } else {
    <path stroke-width="4.5" d="M-9-139h0M9-139h0"/>
  }
  if look.has_glasses {
    <path stroke-width="1.8" d="M-2-139a7.5 7.5 0 1 0 0 .1h4a7.5 7.5 0 1 0 0-.1"/>
  }
  <path fill={if mood == some(:triumph) { "#fffefb" } else { "none" }} d={mouth(mood)}/>
}
