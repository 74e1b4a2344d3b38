// Drawings of Dev's things, each in a box of 100 by 100.
import ../rules/item { Item }
import ./pen { Cord }

pub view DevsThings(item: Item) {
  match item {
    :top_hat => {
      <ellipse fill="#3a3550" cx="50" cy="76" rx="43" ry="11"/>
      <path fill="#4a4466" d="M24 16h52l-4 56q-22 10-44 0z"/>
      <ellipse fill="#5c5580" cx="50" cy="16" rx="26" ry="6"/>
      <path fill="#d9503f" d="M27 58q23 9 46 0l-1 14q-22 10-44 0z"/>
    }
    :hankies => {
      <path fill="#d9503f" d="M4 16 30 6l4 26-20 6z"/>
      <path fill="#f0c654" d="M34 32l22-18 16 18-18 14z"/>
      <path fill="#1f9a8b" d="M72 32l22 14-10 22-18-14z"/>
      <path fill="#3f6fb5" d="M66 54l-2 24-26-6 6-22z"/>
      <path fill="#ec6fa5" d="M38 72 30 95 6 84l14-18z"/>
      <circle fill="#fff3dc" cx="34" cy="32" r="4"/>
      <circle fill="#fff3dc" cx="72" cy="32" r="4"/>
      <circle fill="#fff3dc" cx="66" cy="55" r="4"/>
      <circle fill="#fff3dc" cx="38" cy="72" r="4"/>
    }
    :tailcoat => {
      <path fill="#3b3280" d="M30 56 28 96l20-30h4l20 30-2-40z"/>
      <path fill="#4d43a8" d="M38 10 22 16 9 66l12 4 8-30v24l21 4 21-4V40l8 30 12-4-13-50-16-6z"/>
      <path fill="#fffdf6" d="M38 10h24l-6 52-6 5-6-5z"/>
      <path fill="#d9503f" d="M38 10l-6 18 11 22zM62 10l6 18-11 22z"/>
      <path stroke="#f0c654" stroke-width="3.5" d="M36 55h0M64 55h0M19 40h0M81 40h0"/>
      <path d="M50 30h0M50 42h0M50 54h0"/>
    }
    :rabbit_suit => {
      <path fill="#fffdf6" d="M37 28Q24 2 34 2t11 24zM63 28Q76 2 66 2T55 26z"/>
      <path fill="#fffdf6" d="M36 44 12 60l6 9 13-7-2 32h17l4-14 4 14h17l-2-32 13 7 6-9-24-16z"/>
      <ellipse fill="#f4b8c2" cx="50" cy="64" rx="10" ry="12"/>
      <circle fill="#fffdf6" cx="50" cy="35" r="16"/>
      <ellipse fill="#8a7f93" cx="50" cy="37" rx="10" ry="9"/>
    }
    :ring => {
      <rect fill="#a5342c" x="24" y="12" width="52" height="42" rx="10"/>
      <rect fill="#fff3dc" x="31" y="19" width="38" height="32" rx="6"/>
      <rect fill="#c8483c" x="20" y="54" width="60" height="32" rx="8"/>
      <Cord color="#f0c654" width={3} path="M41 60a11 11 0 1 1 18 0"/>
      <path fill="#bfe8fb" d="M43 30h14l4 6-11 9-11-9z"/>
    }
    :balloons => {
      <Cord color="#3f6fb5" width={9} path="M20 88Q8 50 30 14"/>
      <Cord color="#f0c654" width={9} path="M44 90Q60 54 50 10"/>
      <Cord color="#d9503f" width={9} path="M66 88q26-30 12-66"/>
      <path stroke="#ffffff" stroke-width="2" d="M24 22l3-5M49 18l-1-5M78 32l-1-5"/>
    }
    :cards => {
      <path fill="#3f6fb5" d="M8 30 44 16l22 58-36 14z"/>
      <path fill="#fffdf6" d="M54 14 92 28 72 86 34 73z"/>
      <rect fill="#fffdf6" x="29" y="16" width="42" height="64" rx="4"/>
      <path fill="#d9503f" d="M50 60Q34 48 39 41q6-6 11 2 5-8 11-2 5 7-11 19z"/>
    }
    :wand => {
      <Cord color="#fffdf6" width={7} path="M14 88 72 28"/>
      <path stroke="#2b2433" stroke-width="8" d="M25 77 61 39"/>
      <path
        fill="#f0c654"
        d="M82 4l4 9 9 3-9 4-4 9-3-9-9-4 9-3zM54 10l2 5 5 2-5 2-2 5-2-5-5-2 5-2zM86 38l2 5 5 2-5 2-2 5-2-5-5-2 5-2z"
      />
    }
    :chicken => {
      <Cord color="#e9832f" width={3} path="M44 76l-6 18h-7M56 76l6 18h7"/>
      <path fill="#d9503f" d="M41 12q-2-10 5-7 4-6 7 0 8-3 5 8z"/>
      <path fill="#fbd03b" d="M42 16q8-12 17 0l-3 26q14 8 12 24-2 15-18 15T32 66q-2-16 12-24z"/>
      <path fill="#e9832f" d="M58 16l14 1-9 5 8 6-14-1z"/>
      <path d="M51 18h0M40 56q0 12 10 12"/>
    }
    :pickle => {
      <rect fill="#c9681f" x="22" y="24" width="56" height="66" rx="12"/>
      <rect fill="#d9503f" x="25" y="12" width="50" height="14" rx="3"/>
      <rect fill="#fff3dc" x="30" y="46" width="40" height="28" rx="2"/>
      <circle fill="#8fb53f" cx="50" cy="60" r="9"/>
      <path d="M50 52v16M42 60h16"/>
      <path stroke="#8fb53f" stroke-width="4" d="M32 35l6 2M56 34l8 3M36 82h7M60 81l6 1"/>
    }
    :bow_tie => {
      <path fill="#d9503f" d="M50 50 12 26q-10 24 0 48zM50 50l38-24q10 24 0 48z"/>
      <rect fill="#a5342c" x="41" y="40" width="18" height="20" rx="5"/>
      <path stroke="#fff3dc" stroke-width="5" d="M17 40h0M17 60h0M30 50h0M83 40h0M83 60h0M70 50h0"/>
    }
    :cardigan => {
      <path fill="#d6a12c" d="M38 12 21 18 6 68l13 5 9-29v42h44V44l9 29 13-5-15-50-17-6-12 28z"/>
      <Cord color="#b07f17" width={4} path="M38 12l12 30 12-30M50 42v42"/>
      <rect fill="#b07f17" x="32" y="64" width="11" height="12" rx="2"/>
      <rect fill="#b07f17" x="57" y="64" width="11" height="12" rx="2"/>
      <path stroke="#fff3dc" stroke-width="4" d="M50 50h0M50 62h0M50 74h0"/>
    }
    else => {}
  }
}
