// The picture of an occasion: the place, the company, and the traveler with whatever they brought.
import ../rules/belonging { Belonging }
import ../rules/item { Owner }
import ../rules/moves { Scene }
import ../rules/occasion { Occasion, Verdict }
import ../story/trips { Trip, first_name }
import ./company { Bystander }
import ./figure { Figure, Head }
import ./looks { look_of }
import ./pen { Inked }
import ./places { Backdrop }
import ./tether { Tether }

// The verdict is none while the item is only being tried on.
pub view Snapshot(
  trip: Trip,
  who: Owner,
  occasion: Occasion,
  thing: Belonging?,
  verdict: Verdict?,
) {
  carrying = if thing is some(it) { "with the {it.item.noun}" } else { "empty-handed" }
  company = occasion.company_for(thing?.item)

  <svg
    class="snapshot"
    viewBox="0 0 400 280"
    preserveAspectRatio="xMidYMax meet"
    role="img"
    aria-label="{first_name(who)}, {carrying}"
  >
    <Inked>
      <Backdrop place={occasion.place} trip={trip}/>
      <g class="company" transform="translate(300 262)">
        <Bystander company={company} mood={verdict}/>
        if occasion.need == :string and thing is not none and verdict is some(how) {
          <Tether company={company} verdict={how}/>
        }
      </g>
      <g class="traveler" transform="translate(128 264) scale(1.08)">
        // The bride needs your arm, so whatever you carry goes in the other hand.
        <g transform="scale({if company == :wedding { -1 } else { 1 }} 1)">
          <Figure look={look_of(who)} mood={verdict} thing={thing} need={occasion.need}/>
        </g>
        if verdict is some(how) { <Flourish verdict={how}/> }
      </g>
    </Inked>
  </svg>
}

// The picture of an occasion that has been lived through.
pub view Photo(trip: Trip, who: Owner, scene: Scene) {
  <Snapshot
    trip={trip}
    who={who}
    occasion={scene.occasion}
    thing={scene.thing}
    verdict={scene.verdict}
  />
}

view Flourish(verdict: Verdict) {
  <g class="flourish">
    match verdict {
      :triumph => <path
        fill="#fbd03b"
        stroke-width="1.8"
        d="M-56-190l4 11 11 4-11 4-4 11-4-11-11-4 11-4zM52-200l3 8 8 3-8 3-3 8-3-8-8-3 8-3zM-66-132l3 7 7 3-7 3-3 7-3-7-7-3 7-3z"
      />
      :scrape => <path fill="#bfe8fb" stroke-width="1.8" d="M-40-164q-12 16 0 18 10-2 0-18z"/>
      :disaster => {
        <path fill="#8b8794" d="M-84-190q-2-16 14-15 10-14 24-2 18-2 16 17z"/>
        <path stroke="#5b9bc4" d="M-74-182l-3 10M-58-182l-3 10M-42-182l-3 10"/>
      }
    }
  </g>
}

pub view Portrait(who: Owner, mood: Verdict?) {
  <svg class="portrait" viewBox="-42 -190 84 84" aria-hidden="true">
    <Inked><Head look={look_of(who)} mood={mood}/></Inked>
  </svg>
}
