// Baggage claim, where everybody else's luggage comes first.
import ../art/meetings { BrownSuitcase }
import ../art/pen { Cord, Inked }
import ../session

const other_bags: List<Literal> = ["#3f6fb5", "#f0c654", "#1f9a8b", "#ec6fa5", "#6d6577"]

pub view Carousel() {
  <main class="carousel">
    <svg
      class="paper"
      viewBox="0 0 800 340"
      role="img"
      aria-label="A baggage carousel, where one brown suitcase is left"
    >
      <Inked>
        <Hall/>
        for i, color in other_bags key i {
          <g class="passing" style.animation-delay="{i * 550 - 1700}ms">
            <OtherBag color={color} is_tall={i % 2 == 1}/>
          </g>
        }
        <g class="last" role="presentation" on.click={session.play(:take_last_bag)}>
          <BrownSuitcase/>
        </g>
        <Hatch/>
      </Inked>
    </svg>
    <h1>"One by one, everybody else goes home."</h1>
    <p>
      "The last suitcase on the belt is brown, with two straps and a scuffed corner. Yours is brown, with two straps and a scuffed corner."
    </p>
    <button class="primary" autofocus on.click={session.play(:take_last_bag)}>
      "Take the last suitcase"
    </button>
  </main>
}

view Hall() {
  <rect x="-5" y="-5" width="810" height="350" fill="#cfe0db"/>
  <rect x="-5" y="290" width="810" height="60" fill="#e6d3ae"/>
  <path d="M290 0v26M510 0v26"/>
  <rect x="250" y="26" width="300" height="62" rx="6" fill="#2b2433"/>
  <g stroke="none" fill="#fbd03b" font-family="monospace" font-weight="700" text-anchor="middle">
    <text x="400" y="54" font-size="19">"Welcome to {session.trip.town}"</text>
    <text x="400" y="76" font-size="13" fill="#fffaf0">"BELT 1 · LAST BAGS"</text>
  </g>
  <circle cx="690" cy="62" r="28" fill="#fffaf0"/>
  <path d="M690 62l-5-15M690 62l-18-11"/>
  <rect x="-5" y="262" width="810" height="42" fill="#b9c0cc"/>
  <rect x="-5" y="240" width="810" height="24" fill="#4a4466"/>
  <path
    class="slats"
    stroke="#2b2433"
    stroke-width="22"
    stroke-linecap="butt"
    stroke-dasharray="3 37"
    d="M0 252h800"
  />
}

view Hatch() {
  <rect x="-5" y="96" width="85" height="146" fill="#8b93a3"/>
  <path fill="#3a3550" d="M0 110h66v132H0zM22 110v132M44 110v132"/>
}

view OtherBag(color: Literal, is_tall: Bool) {
  top = if is_tall { 140 } else { 182 }

  <Cord color="#6d6577" width={3} path="M-14 {top}v-12h28v12"/>
  <rect
    x="-42"
    y={top}
    width="84"
    height={242 - top}
    rx={if is_tall { 10 } else { 26 }}
    fill={color}
  />
  <path d="M-20 {top + 14}V228M0 {top + 14}V228M20 {top + 14}V228" opacity="0.4"/>
}
