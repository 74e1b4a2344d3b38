// The things that need tying. Each is drawn as it was left, and the verdict is none before the
// attempt. tether.stet says where each takes its knot.
import ../rules/occasion { Verdict }
import ./pen { Cord, Twine }

fn is_tied(verdict: Verdict?) -> Bool { verdict is some(:scrape | :triumph) }

const flag_colors: [Literal; 3] = ["#d9503f", "#1f9a8b", "#f0c654"]

// Any flag that the string doesn't reach is on the floor.
pub view Flags(verdict: Verdict?) {
  if verdict == :triumph { <Twine path="M-260-231Q-97-161 66-231"/> }
  if verdict == :scrape {
    <Twine path="M-97-196Q-15-196 66-231"/>
    <circle fill="#8c5c33" cx="-97" cy="-196" r="4"/>
  }
  for i in -6..=6 {
    across = i * 24
    is_flying = verdict == :triumph or (verdict == :scrape and i > 0)
    (x, y, turn) = if is_flying {
      (across - 97, -195 - across * across / 760, -2 * i)
    } else {
      (i * 10 - 44, i.floor_mod(2) * 10 - 14, i * 50)
    }

    <path
      fill={flag_colors[i.floor_mod(3)]}
      transform="translate({x} {y}) rotate({turn} 0 {if is_flying { 0 } else { 6 }})"
      d="M-9 0h18L0 18z"
    />
  }
}

pub view Bell(verdict: Verdict?) {
  <Cord color="#8c5c33" width={7} path="M-8-260v44M-36-216h56"/>
  <Cord color="#6d6577" width={4} path="M-8-150v18"/>
  <circle fill="#6d6577" cx="-8" cy="-134" r="7"/>
  <path fill="#e0ab35" d="M-8-212q22 0 24 30 1 22 14 32v6h-76v-6q13-10 14-32 2-30 24-30z"/>
  <path d="M-40-155h64"/>
  <path stroke="#fff2a8" d="M-22-176q0-22 10-26"/>
  if is_tied(verdict) { <path d="M-48-192q-8 12-4 26M32-192q8 12 4 26"/> }
}

// How far the plants lean, in degrees.
table droop(verdict: Verdict?) -> Int {
  some(:triumph) => 0
  some(:scrape)  => 12
  else           => 68
}

pub view Tomatoes(verdict: Verdict?) {
  <path fill="#6b4f24" d="M-84 6q4-14 28-14h44q24 0 28 14z"/>

  // A plant that's tied leans about its knot, and one that isn't falls over at the root.
  pivot = if is_tied(verdict) { -60 } else { 0 }

  for x in [-16, -54] {
    <g transform="translate({x} -4) rotate({droop(verdict)} 0 {pivot})">
      <Cord color="#5f8a52" width={4} path="M0 0v-92"/>
      <path
        fill="#5f8a52"
        d="M0-24q-20 2-20-14 18-2 20 14zM0-44q20 2 20-14-18-2-20 14zM0-88q-18 0-16-16 16 0 16 16 2-18 18-14 0 16-18 14z"
      />
      <circle fill="#d9503f" cx="10" cy="-26" r="8"/>
      <circle fill="#d9503f" cx="-10" cy="-48" r="7"/>
      <circle fill="#d9503f" cx="9" cy="-76" r="8"/>
    </g>
  }
}

pub view Foghorn(verdict: Verdict?) {
  <Cord color="#6d6577" width={5} path="M6-84-28-128"/>
  <circle fill="#2b2433" cx="-28" cy="-128" r="5"/>
  <rect fill="#8b8794" x="-10" y="-62" width="50" height="62" rx="8"/>
  <circle fill="#fffaf0" cx="15" cy="-34" r="11"/>
  <path d="M15-34l6-6"/>
  <path fill="#c8483c" d="M2-62v-22q0-20 22-22 28-2 44-30v80q-16-26-32-26-10 0-10 20z"/>
  <ellipse fill="#7d1a24" cx="68" cy="-96" rx="11" ry="40"/>
  if is_tied(verdict) { <path d="M84-122q7 26 0 52M91-132q9 36 0 72"/> }
}

// Where the lampshade is: on the lobster pot, or on the grass beside it.
table perch(verdict: Verdict?) -> (Int, Int, Int) {
  some(:triumph) => (4, -52, 0)
  some(:scrape)  => (8, -50, 16)
  else           => (56, -18, 74)
}

pub view Trap(verdict: Verdict?) {
  (x, y, turn) = perch(verdict)

  <path fill="#c99a62" d="M-36-6q0-48 40-48t40 48z"/>
  <path stroke-width="1.5" d="M-20-6q0-40 24-48 24 8 24 48M4-54v48M-34-22h76M-27-38h62"/>
  <circle fill="#3a3550" cx="4" cy="-24" r="9"/>
  <rect fill="#8c5c33" x="-40" y="-7" width="88" height="8" rx="2"/>
  <g transform="translate({x} {y}) rotate({turn})">
    <path fill={if is_tied(verdict) { "#fff2a8" } else { "#efe6d8" }} d="M-14-38h28L26-4h-52z"/>
    <path stroke-width="1.5" d="M-5-38-9-4M5-38 9-4"/>
    <path fill="#d9788f" d="M-26-5h52v6h-52z"/>
  </g>
}
