// The string, once it has been tried. It shares its origin with the company that it's tied to.
import ../rules/occasion { Company, Verdict }
import ./pen { Twine }

const hand_x = -105
const hand_y = -106

// Where the string is tied. Company that has no row here can't be tied to.
table knot(company: Company) -> (Int, Int)? {
  :reindeer => some((-24, -86))
  :donkey   => some((-20, -80))
  :sheep    => some((-22, -62))
  :swan     => some((-40, -70))
  :bunting  => some((-25, -203))
  :bell     => some((-8, -128))
  :tomatoes => some((-16, -60))
  :foghorn  => some((-28, -128))
  :trap     => some((-16, -54))
  :ines     => some((-53, -95))
  else      => none
}

pub view Tether(company: Company, verdict: Verdict) {
  (x, y) = knot(company) else return
  sag = if verdict == :scrape { 56 } else { 0 }
  line = "M{hand_x} {hand_y}Q{(hand_x + x) / 2} {(hand_y + y) / 2 + sag} {x - 5} {y}"
  ring = "M{x} {y - 7}a6 7 0 1 0 .1 0z"

  <g class="tether">
    if verdict == :disaster {
      <Twine path="M{hand_x} {hand_y}q32 43 11 76t22 28 11-15"/>
    } else if company == :ines {
      <Twine path={ring}/>
    } else {
      <Twine path="{line}{ring}"/>
    }
  </g>
}
