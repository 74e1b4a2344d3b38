// The two pictures that have both travelers in them.
import ../rules/belonging { Belonging }
import ../rules/item { Item, Owner }
import ../rules/occasion { Verdict }
import ../story/trips { Trip, first_name }
import ./figure { Figure }
import ./looks { look_of }
import ./pen { Cord, Inked }
import ./places { Backdrop }

// Two hotel rooms, where each traveler is holding up something of the other's. `yours` is none if
// you've forbidden everything.
pub view Mixup(stranger: Owner, theirs: Item, yours: Item?) {
  holding = if yours is some(item) { "holds up your {item.noun}" } else { "is empty-handed" }

  <svg
    class="snapshot"
    viewBox="0 0 400 280"
    preserveAspectRatio="xMidYMax meet"
    role="img"
    aria-label="You hold up the {theirs.noun}, and {first_name(stranger)} {holding}"
  >
    <Inked>
      <path fill="#dbe8e4" d="M-5-400h410v685H-5z"/>
      <path fill="#f5d2a6" d="M214-5v-395h191v685H186l18-130-20-24z"/>
      <g transform="translate(140 150) scale(0.45)"><BrownSuitcase/></g>
      <g transform="translate(254 150) scale(0.45)"><BrownSuitcase/></g>
      <g transform="translate(66 262) scale(1.08)">
        <Figure look={:you} mood={:scrape} thing={Belonging(theirs)}/>
      </g>
      <g transform="translate(334 262) scale(-1.08 1.08)">
        <Figure look={look_of(stranger)} mood={:scrape} thing={yours.map(item => Belonging(item))}/>
      </g>
      <g stroke="none" fill="#b93a2b" font-size="48" font-weight="700" font-family="serif">
        <text x="112" y="78">"?"</text>
        <text x="262" y="78">"!"</text>
      </g>
    </Inked>
  </svg>
}

pub view Handover(trip: Trip, mood: Verdict?, present: Belonging?) {
  name = first_name(trip.stranger)
  holding = if present is some(thing) { ". {name} is holding your {thing.item.noun}" } else { "" }

  <svg
    class="snapshot"
    viewBox="0 0 400 280"
    preserveAspectRatio="xMidYMax meet"
    role="img"
    aria-label="You meet {name}, with two brown suitcases between you{holding}"
  >
    <Inked>
      // Secrets and grievances can make the words beside this very long.
      <Backdrop
        place={if trip == :santa_ilda { :square } else { :harbor }}
        trip={trip}
        sky_top={-1600}
      />
      <g transform="translate(76 264) scale(1.08)"><Figure look={:you} mood={mood}/></g>
      // The stranger turns around to hold a present, or it would be out of the picture.
      <g transform="translate(324 264) scale({if present is none { 1.08 } else { -1.08 }} 1.08)">
        <Figure look={look_of(trip.stranger)} mood={mood} thing={present}/>
      </g>
      <g transform="translate(162 156) scale(0.45)"><BrownSuitcase/></g>
      <g transform="translate(238 156) scale(0.45)"><BrownSuitcase/></g>
    </Inked>
  </svg>
}

// It stands on the line y = 242, which is the carousel's belt.
pub view BrownSuitcase() {
  <Cord color="#7c4524" width={6} path="M-22 142v-16h44v16"/>
  <rect x="-78" y="140" width="156" height="102" rx="12" fill="#a8532f"/>
  <path fill="#7c4524" d="M-52 140h14v102h-14zM38 140h14v102H38z"/>
  <path fill="#f0c654" d="M-55 170h20v14h-20zM35 170h20v14H35z"/>
  <path fill="#d3a06b" d="M78 216v14q0 12-12 12H56q2-22 22-26z"/>
  <path d="M14 128q6 14 0 26"/>
  <path fill="#f6dfa9" d="M14 152l11 10-3 32-24-3 4-31z"/>
}
