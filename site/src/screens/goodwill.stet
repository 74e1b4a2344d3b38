// How the stranger's goodwill shows: on their face, and as a row of hearts.
import icons { Icon }
import ../rules/manners { Goodwill, max_goodwill }
import ../rules/occasion { Verdict }

pub table mood(goodwill: Goodwill) -> Verdict? {
  0..=2 => some(:disaster)
  3..=5 => none
  else  => some(:triumph)
}

pub view Hearts(goodwill: Goodwill) {
  <p class="hearts">
    for i in 0..max_goodwill {
      <span class.full={i < goodwill}><Icon name={icons.heart}/></span>
    }
    <small>"Goodwill {goodwill}"</small>
  </p>
}
