// Drawings of Ottoline's things, each in a box of 100 by 100.
import ../rules/item { Item }
import ./pen { Cord }

pub view OttolinesThings(item: Item) {
  match item {
    :cape => {
      <path fill="#8f2c5a" d="M36 16Q14 26 8 82h84Q86 26 64 16z"/>
      <Cord color="#fffaf0" width={9} path="M11 83q39 8 78 0M50 28v56"/>
      <Cord color="#fffaf0" width={13} path="M31 17q19 16 38 0"/>
      <path d="M22 84v2M36 86v2M64 86v2M78 84v2M50 50v3M50 68v3M36 19v3M64 19v3"/>
      <circle fill="#f0c654" cx="50" cy="31" r="5"/>
    }
    :boa => {
      <Cord color="#ec6fa5" width={14} path="M24 86Q10 60 24 30q26-22 52 0 14 30 0 56"/>
      <path
        stroke="#ec6fa5"
        stroke-width="4"
        d="M17 84l-8 4M12 66l-8-1M13 46l-7-5M22 26l-5-7M38 16l-2-8M54 14l2-8M72 21l5-7M85 38l8-4M89 58h8M86 78l8 4M26 90l3 7M74 90l-3 7M26 62l7 2M74 62l-7 2M34 30l4 7M66 30l-4 7"
      />
      <path
        stroke="#ffd3e6"
        stroke-width="2.5"
        d="M20 74l4 3M17 56l5 1M22 38l4 3M36 23l2 4M52 19v5M68 25l-2 4M80 42l-5 2M83 60h-5M79 77l-4 2"
      />
    }
    :helmet => {
      <path fill="#fff3dc" d="M24 58Q-2 48 10 12q4 22 24 28zM76 58q26-10 14-46-4 22-24 28z"/>
      <path fill="#b9c0cc" d="M20 72q0-40 30-40t30 40z"/>
      <rect fill="#f0c654" x="45" y="30" width="10" height="42" rx="2"/>
      <rect fill="#f0c654" x="16" y="68" width="68" height="12" rx="3"/>
      <path d="M26 74h0M38 74h0M50 74h0M62 74h0M74 74h0"/>
    }
    :tiara => {
      <path
        fill="#e4e9f2"
        d="M12 76 8 44l15 13 7-24 11 19 9-32 9 32 11-19 7 24 15-13-4 32q-38-12-76 0z"
      />
      <circle fill="#e4e9f2" cx="50" cy="19" r="4"/>
      <circle fill="#e4e9f2" cx="30" cy="32" r="3"/>
      <circle fill="#e4e9f2" cx="70" cy="32" r="3"/>
      <path fill="#4aa3d8" d="M50 46l7 10-7 9-7-9zM29 56l4 6-4 5-4-5zM71 56l4 6-4 5-4-5z"/>
    }
    :gloves => {
      <path fill="#e6d9f0" d="M54 90l4-46-4-24q1-5 5-1l2 6V12q3-5 6 0 3-5 6 0 4-3 6 3l-1 29 4 46z"/>
      <path fill="#f7f0fb" d="M20 94l6-46-9-18q1-6 6-2l4 7V17q3-5 6 0 3-6 7 0 4-3 6 3l-1 28 5 46z"/>
      <path d="M33 17v14M40 17v14M36 56h0M36 64h0M36 72h0"/>
    }
    :corset => {
      <path
        fill="#d9788f"
        d="M24 16q13-8 26 4 13-12 26-4 0 20-9 36 3 16 11 28L50 90 22 80q8-12 11-28-9-16-9-36z"
      />
      <path stroke="#a84a63" stroke-width="2" d="M34 18q8 34-1 63M66 18q-8 34 1 63"/>
      <path
        stroke="#fffaf0"
        stroke-width="2.5"
        d="M44 26l12 10-12 10 12 10-12 10 12 10M56 26 44 36l12 10-12 10 12 10-12 10"
      />
    }
    :wig => {
      <path
        fill="#f0c654"
        d="M16 44q-8 8 0 14-7 8 1 14-5 8 3 13l-5 10h16l-4-10q7-6 2-13 7-7 0-14 6-7 0-14zM84 44q8 8 0 14 7 8-1 14 5 8-3 13l5 10H69l4-10q-7-6-2-13-7-7 0-14-6-7 0-14z"
      />
      <path fill="#f6d673" d="M14 50Q10 8 50 8t36 42Q60 46 50 28 40 46 14 50z"/>
      <path d="M50 9v19M17 58h11M18 72h10M72 58h11M72 72h10"/>
      <path stroke="#d9503f" stroke-width="5" d="M20 85h7M73 85h7"/>
    }
    :lozenges => {
      <path fill="#1f5b6e" d="M12 48v16q4 20 38 20t38-20V48z"/>
      <ellipse fill="#2f86a0" cx="50" cy="48" rx="38" ry="22"/>
      <ellipse fill="#fff3dc" cx="50" cy="48" rx="25" ry="13"/>
      <path fill="#d9503f" d="M50 40l13 8-13 8-13-8z"/>
    }
    :portrait => {
      <rect fill="#fffdf6" x="18" y="8" width="64" height="84" rx="2"/>
      <rect fill="#6d6577" x="25" y="15" width="50" height="56" rx="0"/>
      <path fill="#e4dfe8" d="M32 71q2-18 18-18t18 18z"/>
      <circle fill="#c9c3d0" cx="50" cy="26" r="8"/>
      <circle fill="#f2eef4" cx="50" cy="42" r="12"/>
      <path stroke="#8f2c5a" stroke-width="2.5" d="M28 84q6-14 9-4t7 0 8-1 8 1 12-4"/>
    }
    :fan => {
      <path fill="#f4b8c2" d="M50 80 4 46Q20 14 50 14t46 32z"/>
      <path fill="#fff3dc" d="M50 80 29 64q9-13 21-13t21 13z"/>
      <path d="M50 80 17 28M50 80 37 16M50 80l13-64M50 80l33-52"/>
      <circle fill="#d9503f" cx="50" cy="30" r="5"/>
      <circle fill="#d9503f" cx="30" cy="36" r="3"/>
      <circle fill="#d9503f" cx="70" cy="36" r="3"/>
      <Cord color="#f0c654" width={3} path="M50 80v13"/>
    }
    :kaftan => {
      <path fill="#e9832f" d="M38 10 8 22 4 58l20-4-2 40h56l-2-40 20 4-4-36-30-12-12 18z"/>
      <Cord color="#1f9a8b" width={4} path="M38 11l12 19 12-19M24 88h52"/>
      <circle fill="#8f2c5a" cx="50" cy="48" r="7"/>
      <circle fill="#8f2c5a" cx="37" cy="70" r="5"/>
      <circle fill="#8f2c5a" cx="63" cy="70" r="5"/>
      <circle fill="#f0c654" cx="19" cy="36" r="5"/>
      <circle fill="#f0c654" cx="81" cy="36" r="5"/>
    }
    :metronome => {
      <path fill="#8c5c33" d="M41 8h18l21 82H20z"/>
      <path fill="#fff3dc" d="M45 18h10l12 50H33z"/>
      <path d="M48 28h4M47 40h6M46 52h8"/>
      <Cord color="#b9c0cc" width={1} path="M50 68 72 20"/>
      <path fill="#f0c654" d="M62 28l11 5-6 9-7-3z"/>
    }
    else => {}
  }
}
