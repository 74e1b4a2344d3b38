// Draws any item, with every stain, tear and repair that it has.
import ../rules/belonging { Mark }
import ../rules/item { Item }
import ./bea { BeasThings }
import ./dev { DevsThings }
import ./ottoline { OttolinesThings }
import ./pen { Inked }
import ./wardrobe { Wardrobe }

pub view ItemPicture(item: Item, marks: [Mark] = []) {
  <svg class="thing" viewBox="0 0 100 100" aria-hidden="true">
    <Inked><ItemDrawing item={item} marks={marks}/></Inked>
  </svg>
}

pub view ItemDrawing(item: Item, marks: [Mark]) {
  <g data-item={item.name}>
    match item.owner {
      :you => <Wardrobe item={item}/>
      :ottoline => <OttolinesThings item={item}/>
      :dev => <DevsThings item={item}/>
      :bea => <BeasThings item={item}/>
    }
    for i, mark in marks key i {
      (x, y) = spot(item)
      (right, down) = scatter[i % scatter.size]
      <g transform="translate({x + right} {y + down}) rotate({i * 70})">
        <MarkDrawing mark={mark}/>
      </g>
    }
  </g>
}

// Where the first mark lands. Some things have nothing in the middle to hit.
table spot(item: Item) -> (Int, Int) {
  :scarf                        => (60, 48)
  :pearls or :boa               => (24, 58)
  :sunglasses or :bow_tie       => (28, 52)
  :umbrella or :charger or :wig => (34, 34)
  :hankies                      => (54, 30)
  :gloves or :socks or :waders  => (36, 60)
  :balaclava or :medal or :ring => (48, 68)
  :kite or :fan or :lens        => (46, 36)
  :net                          => (68, 56)
  else                          => (44, 58)
}

// Later marks land around the first, so that each can be seen.
const scatter = [(0, 0), (15, -16), (14, 15), (-8, -20), (-8, 19), (22, 0), (4, -32)]

view MarkDrawing(mark: Mark) {
  is_mended = mark.mended_on is not none

  match mark.mishap.harm {
    :stain(spill) => {
      <path
        class="mark stain"
        class.mended={is_mended}
        fill={spill.color}
        stroke="#fffaf0"
        stroke-width="1.3"
        fill-opacity={if is_mended { "0.45" } else { "1" }}
        d="M-9-4q-5-8 3-7 4 1 6-2 5-3 6 3 1 3 5 3 6 3 0 7-3 2-1 6 1 7-6 4-3-2-5 2-6 4-7-3 0-3-3-4-5-4 2-9zM13 10a2.5 2.5 0 1 0 .1 0zM-15 6a2 2 0 1 0 .1 0z"
      />
    }
    :wound => if is_mended {
      <g class="mark wound mended">
        <rect x="-10" y="-9" width="20" height="18" rx="2" fill="#f6dfa9" stroke-width="1.5"/>
        <path stroke="#d12d2d" stroke-width="2" d="M-4-12v6M4-12v6M-4 6v6M4 6v6M-13 0h6M7 0h6"/>
      </g>
    } else {
      <path
        class="mark wound"
        fill="#2b2433"
        stroke="#fffaf0"
        stroke-width="1.5"
        d="M-14-9l9 2 2-5 5 8 6-2 7 17-9-4-3 5-5-8-6 1z"
      />
    }
  }
}
