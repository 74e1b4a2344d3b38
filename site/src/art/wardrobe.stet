// Drawings of your own things, each in a box of 100 by 100.
import ../rules/item { Item }
import ./pen { Cord }

pub view Wardrobe(item: Item) {
  match item {
    :overcoat => {
      <path fill="#b98350" d="M38 10 22 17 8 66l12 4 9-30-3 54h48l-3-54 9 30 12-4-14-49-16-7z"/>
      <path fill="#d3a06b" d="M38 10 31 24l19 20 19-20-7-14-12 14z"/>
      <path d="M50 44v50M34 72h8M58 72h8"/>
      <rect fill="#8c5c33" x="28" y="54" width="44" height="7" rx="1"/>
      <rect fill="#f0c654" x="46" y="53" width="9" height="9" rx="2"/>
    }
    :suit => {
      <path fill="#34466f" d="M38 12 22 18 9 70l12 4 8-32-1 44h44l-1-44 8 32 12-4-13-52-16-6z"/>
      <path fill="#fffdf6" d="M38 12h24L50 52z"/>
      <path fill="#485d8f" d="M38 12l-5 17 6 2-2 5 13 18zM62 12l5 17-6 2 2 5-13 18z"/>
      <path d="M50 54v32M33 70h9M58 70h9"/>
      <path stroke="#e9694f" stroke-width="4" d="M63 44h5"/>
    }
    :jumper => {
      <path
        fill="#c8483c"
        d="M38 14 21 20 6 68l13 5 9-29v40h44V44l9 29 13-5-15-48-17-6q-12 10-24 0z"
      />
      <path
        stroke="#fff3dc"
        stroke-width="3.5"
        d="M31 42l6-7 6 7 7-7 7 7 6-7 6 7M31 54l6-7 6 7 7-7 7 7 6-7 6 7"
      />
      <rect fill="#a5342c" x="28" y="78" width="44" height="9" rx="2"/>
      <Cord color="#a5342c" width={5} path="M38 14q12 11 24 0"/>
    }
    :dress => {
      <path fill="#1f9a8b" d="M36 8h5l9 14 9-14h5l2 22-5 14 19 46q-30 10-60 0l19-46-5-14z"/>
      <rect fill="#f0c654" x="38" y="41" width="24" height="6" rx="2"/>
      <path
        stroke="#c9fff1"
        stroke-width="3"
        d="M43 31h0M56 33h0M44 57h0M55 55h0M37 71h0M50 68h0M62 69h0M31 84h0M44 82h0M57 84h0M69 82h0"
      />
    }
    :bathrobe => {
      <path fill="#f4b8c2" d="M38 10 21 17 6 60l16 6 7-22-4 48h50l-4-48 7 22 16-6-15-43-17-7z"/>
      <Cord color="#fff6f2" width={6} path="M61 12 44 50M39 12l11 22"/>
      <Cord color="#e38ea0" width={4} path="M29 54h42M48 54l-6 20M48 54l8 17"/>
    }
    :raincoat => {
      <path fill="#e0a91c" d="M34 20Q32 2 50 3q18-1 16 17z"/>
      <path
        fill="#fbd03b"
        d="M37 16 22 22 8 68l12 4 9-28-5 46h52l-5-46 9 28 12-4-14-46-15-6-13 9z"
      />
      <path d="M50 25v65M46 38h8M46 52h8M46 66h8M31 70h10v9H31zM59 70h10v9H59z"/>
    }
    :scarf => {
      <path fill="#e9694f" d="M50 30h19l4 54H54z"/>
      <path stroke="#fff3dc" stroke-width="5" d="M55 54h13M56 70h13"/>
      <path fill="#e9694f" d="M20 18q30 12 60 0 7 10 0 21-30 13-60 0-7-11 0-21z"/>
      <path stroke="#fff3dc" stroke-width="5" d="M34 25v15M50 27v15M66 25v15"/>
      <path d="M56 85v8M61 85v8M66 85v8M71 85v8"/>
    }
    :tie => {
      <Cord color="#7b3f8f" width={4} path="M46 20 32 8M54 20 68 8"/>
      <path fill="#9350ab" d="M45 28h10l10 50-15 17-15-17z"/>
      <path stroke="#f0c654" stroke-width="3" d="M44 48l12-8M41 64l18-11M40 78l21-12"/>
      <path fill="#7b3f8f" d="M41 15h18l-4 14H45z"/>
    }
    :socks => {
      <path fill="#5f8a52" d="M52 10h24v44l14 14q6 14-9 17L54 64z"/>
      <path fill="#7fab6c" d="M22 16h24v44l18 14q6 15-10 17L25 72q-4-4-3-12z"/>
      <rect fill="#d9503f" x="21" y="14" width="26" height="10" rx="2"/>
      <rect fill="#d9503f" x="51" y="8" width="26" height="10" rx="2"/>
      <path stroke="#fff3dc" stroke-width="3" d="M25 33h18M25 41h18M55 27h18"/>
    }
    :brogues => {
      <path fill="#7c4524" d="M18 26q10 7 22-3l17 13q30 2 32 18H16z"/>
      <path fill="#a55f30" d="M10 52q11 7 23-4l18 14q31 2 33 18H8z"/>
      <path fill="#3d2a22" d="M7 80h78v5H32l-2 4H8z"/>
      <path
        stroke="#fff3dc"
        stroke-width="2"
        d="M34 57l5-4M40 61l5-4M46 65l4-4M41 31l4-3M47 35l4-3"
      />
      <path d="M66 66q-6 6-4 14"/>
    }
    :tea_cozy => {
      <circle fill="#d9503f" cx="50" cy="20" r="9"/>
      <path fill="#f3d36b" d="M12 80Q10 26 50 26t38 54z"/>
      <path stroke="#4aa3a0" stroke-width="6" d="M30 76q-2-30 8-43M50 76V31M70 76q2-30-8-43"/>
      <rect fill="#d9503f" x="9" y="75" width="82" height="11" rx="5"/>
    }
    :sunglasses => {
      <path d="M8 44l8-16h8M92 44l-8-16h-8"/>
      <path
        fill="#d9503f"
        d="M5 40h90v8l-4 2q0 22-19 22-17 0-19-21h-6q-2 21-19 21Q9 72 9 50l-4-2z"
      />
      <path fill="#33304a" d="M15 47h26q0 19-13 19T15 47zM59 47h26q0 19-13 19T59 47z"/>
      <path stroke="#ffffff" stroke-width="2" d="M21 57l6-6M65 57l6-6"/>
    }
    :watch => {
      <rect fill="#7c4524" x="39" y="5" width="22" height="90" rx="7"/>
      <rect fill="#f0c654" x="71" y="45" width="7" height="10" rx="2"/>
      <circle fill="#f0c654" cx="50" cy="50" r="24"/>
      <circle fill="#fffdf6" cx="50" cy="50" r="18"/>
      <path d="M50 38v12l9 5M50 82v0M50 88v0"/>
    }
    :pearls => {
      <path d="M27 16Q50 0 73 16"/>
      <circle fill="#fdf3ec" cx="27" cy="16" r="5"/>
      <circle fill="#fdf3ec" cx="73" cy="16" r="5"/>
      <circle fill="#fdf3ec" cx="21" cy="27" r="6"/>
      <circle fill="#fdf3ec" cx="79" cy="27" r="6"/>
      <circle fill="#fdf3ec" cx="19" cy="40" r="6"/>
      <circle fill="#fdf3ec" cx="81" cy="40" r="6"/>
      <circle fill="#fdf3ec" cx="22" cy="53" r="6.5"/>
      <circle fill="#fdf3ec" cx="78" cy="53" r="6.5"/>
      <circle fill="#fdf3ec" cx="28" cy="65" r="7"/>
      <circle fill="#fdf3ec" cx="72" cy="65" r="7"/>
      <circle fill="#fdf3ec" cx="38" cy="74" r="7"/>
      <circle fill="#fdf3ec" cx="62" cy="74" r="7"/>
      <circle fill="#fdf3ec" cx="50" cy="78" r="8"/>
    }
    :umbrella => {
      <Cord color="#8c5c33" width={4} path="M50 8v76q0 9-8 9t-8-8"/>
      <path fill="#3f6fb5" d="M6 52Q10 14 50 14t44 38q-11-9-22 0-11-9-22 0-11-9-22 0-11-9-22 0z"/>
      <path fill="#fff3dc" d="M50 14Q30 24 28 52q11-9 22 0 11-9 22 0-2-28-22-38z"/>
      <path d="M50 14v38"/>
    }
    :hot_bottle => {
      <rect fill="#f0c654" x="44" y="5" width="12" height="10" rx="2"/>
      <path
        fill="#e2606c"
        d="M37 12h26l-5 14q20 2 20 20v34q0 14-14 14H36q-14 0-14-14V46q0-18 20-20z"
      />
      <path
        stroke="#b84350"
        stroke-width="2.5"
        d="M33 50l17-8 17 8M33 62l17-8 17 8M33 74l17-8 17 8"
      />
    }
    :whisky => {
      <path fill="#d98a27" d="M43 14h14v18q14 4 14 16v40q0 6-6 6H35q-6 0-6-6V48q0-12 14-16z"/>
      <rect fill="#3d2a22" x="42" y="5" width="16" height="13" rx="2"/>
      <rect fill="#fff3dc" x="29" y="54" width="42" height="26" rx="0"/>
      <path d="M40 63h20M44 71h12"/>
      <path stroke="#f7c873" stroke-width="3" d="M36 48q1-6 7-8"/>
    }
    :chocolates => {
      <path fill="#7d2440" d="M50 92Q6 64 8 42h84q2 22-42 50z"/>
      <path fill="#c73a5c" d="M50 83Q4 54 9 32c5-20 33-20 41 0 8-20 36-20 41 0q5 22-41 51z"/>
      <Cord color="#f0c654" width={5} path="M22 57 76 22"/>
      <path fill="#f0c654" d="M50 39 34 33l4 19zM50 39l10-15 7 19z"/>
    }
    :floss => {
      <path d="M52 26q4-20 20-15t8 22q-4 16 12 20"/>
      <rect fill="#f6fbfa" x="22" y="26" width="50" height="62" rx="15"/>
      <path fill="#6cc9b8" d="M22 46v-5q0-15 15-15h20q15 0 15 15v5z"/>
      <circle fill="#6cc9b8" cx="47" cy="66" r="10"/>
    }
    :charger => {
      <Cord color="#fbfaf5" width={3} path="M36 58v14q0 16 17 16t12-20q-5-17 10-19t8-22"/>
      <path d="M29 22V9M43 22V9"/>
      <rect fill="#fbfaf5" x="18" y="22" width="36" height="37" rx="7"/>
      <rect fill="#b9bcc6" x="77" y="12" width="11" height="17" rx="3"/>
      <path fill="#f0c654" d="M38 29l-9 13h7l-2 10 9-13h-7z"/>
    }
    :novel => {
      <path fill="#fff3dc" d="M22 74h58v16H28q-8 0-6-16z"/>
      <path fill="#2f7468" d="M20 18q0-8 8-8h52v64H28q-8 0-8 9z"/>
      <rect fill="#f0c654" x="39" y="24" width="31" height="17" rx="1"/>
      <path d="M30 10v64M45 32h19M32 82h46"/>
      <path fill="#d9503f" d="M60 82h8v15l-4-4-4 4z"/>
    }
    :bear => {
      <Cord color="#c28f55" width={13} path="M38 56 22 66M62 56l16 10M40 78l-8 10M60 78l8 10"/>
      <ellipse fill="#c28f55" cx="50" cy="67" rx="19" ry="21"/>
      <ellipse fill="#ecd0a0" cx="50" cy="69" rx="10" ry="12"/>
      <circle fill="#c28f55" cx="32" cy="16" r="9"/>
      <circle fill="#c28f55" cx="68" cy="16" r="9"/>
      <circle fill="#c28f55" cx="50" cy="32" r="21"/>
      <ellipse fill="#ecd0a0" cx="50" cy="40" rx="9" ry="7"/>
      <circle fill="#2b2433" cx="41" cy="28" r="2"/>
      <path d="M56 25l6 6M62 25l-6 6M48 38h4M50 38v5"/>
    }
    :ukulele => {
      <path
        fill="#e3a04f"
        d="M44 42q-14 2-13 14 1 5-3 10-9 12-1 23 7 7 23 7t23-7q8-11-1-23-4-5-3-10 1-12-13-14z"
      />
      <rect fill="#7c4524" x="45" y="14" width="10" height="40" rx="1"/>
      <rect fill="#a55f30" x="42" y="3" width="16" height="15" rx="3"/>
      <circle fill="#3d2a22" cx="50" cy="63" r="7"/>
      <path d="M42 82h16M38 7h3M38 14h3M59 7h3M59 14h3"/>
      <path stroke="#fff3dc" stroke-width="1" d="M48 16v65M52 16v65"/>
    }
    :kite => {
      <path d="M46 70q-4 20 14 18t26 4"/>
      <path fill="#f0c654" d="M52 4 82 32 46 72 20 28z"/>
      <path fill="#d9503f" d="M52 4 82 32l-32-2zM50 30 46 72 20 28z"/>
      <path fill="#3f6fb5" d="M53 81l10 14 3-14-14 13zM74 81l8 15 5-12-16 9z"/>
    }
    else => {}
  }
}
