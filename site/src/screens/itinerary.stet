// Your week's plan and the key to its signs, which are shown as you pack and in "How it works".
import ../rules/item { Need }
import ../story/trips { Trip }
import ./badges { DearSign, NeedIcon, Score }

pub view Legend(dear_to: Str) {
  <ul class="legend">
    for need in Need.all { <li><NeedIcon need={need}/>{need.label}</li> }
    <li><DearSign label={none}/>"Dear to {dear_to}"</li>
  </ul>
}

pub view Itinerary(trip: Trip) {
  live plan = trips.schedule(trip)

  <section class="itinerary paper" aria-label="Your week">
    <h2>"Your week in {trip.town}"</h2>
    <p>{trips.premise(trip)}</p>
    <ol>
      for occasion in @plan.yours[..] + [@plan.big_day] key occasion.day {
        <li>
          <small>{occasion.day.label}</small>
          <span>{occasion.title}</span>
          <Score need={occasion.need} number={occasion.bar}/>
        </li>
      }
    </ol>
  </section>
}
