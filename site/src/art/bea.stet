// Drawings of Bea's things, each in a box of 100 by 100.
import ../rules/item { Item }
import ./pen { Cord }

pub view BeasThings(item: Item) {
  match item {
    :waders => {
      <Cord color="#d9503f" width={3} path="M37 28V8M63 28V8"/>
      <path fill="#5f7a3c" d="M31 26h38l3 56H54l-4-30-4 30H28z"/>
      <path fill="#3a3a34" d="M28 78h18v16H18q0-7 10-8zM72 78H54v16h28q0-7-10-8z"/>
      <rect fill="#7d9a52" x="41" y="32" width="18" height="12" rx="2"/>
    }
    :net => {
      <path fill="#eef4ee" d="M42 34q0 40 34 48 14-22 12-52z"/>
      <path
        stroke="#9aa89c"
        stroke-width="1.5"
        d="M52 46q6 22 22 32M66 48l10 28M78 44l1 26M48 54l38-4M57 68l26-4"
      />
      <Cord color="#b98350" width={4} path="M8 92 44 40"/>
      <Cord color="#b9c0cc" width={2} path="M42 34a23 17 0 1 1 0 1z"/>
    }
    :head_torch => {
      <Cord color="#e9832f" width={9} path="M10 54q0-20 40-20t40 20q0 12-40 12T10 54"/>
      <rect fill="#3a3550" x="32" y="46" width="36" height="32" rx="8"/>
      <circle fill="#fff2a8" cx="50" cy="62" r="11"/>
    }
    :gown => {
      <path fill="#b4262f" d="M38 10 18 18 4 70l20 6-2 18h56l-2-18 20-6-14-52-20-8-12 12z"/>
      <path fill="#3f6fb5" d="M38 10 36 94h10l4-72zM62 10l2 84H54l-4-72z"/>
      <path d="M24 76l4-42M76 76l-4-42"/>
      <path stroke="#f0c654" stroke-width="4" d="M9 62l14 4M91 62l-14 4"/>
    }
    :sheet => {
      <path
        fill="#fffefb"
        d="M30 12q20 6 40 0 14 30 16 76-9-6-18 2-9-7-18 0-9-7-18 0-9-8-18-2 2-46 16-76z"
      />
      <path stroke="#c9c3d0" stroke-width="2" d="M38 24 32 78M52 26l-2 50M64 24l5 54"/>
    }
    :treacle => {
      <path fill="#a5342c" d="M22 24v56q28 16 56 0V24z"/>
      <path fill="#f0c654" d="M22 44q28 14 56 0v24q-28 14-56 0z"/>
      <ellipse fill="#b9c0cc" cx="50" cy="24" rx="28" ry="10"/>
      <path fill="#3d2a22" d="M29 24q21-11 42 0-2 5-9 6v14q-4 6-8 0V31q-20 1-25-7z"/>
      <path d="M38 62h24"/>
    }
    :notebook => {
      <rect fill="#fff3dc" x="26" y="13" width="56" height="78" rx="3"/>
      <rect fill="#6b4a33" x="20" y="9" width="56" height="78" rx="4"/>
      <rect fill="#fff3dc" x="33" y="22" width="28" height="18" rx="1"/>
      <path d="M38 29h18M38 34h11"/>
      <path stroke="#2b2433" stroke-width="4" d="M68 10v76"/>
      <path fill="#cfc6b4" d="M47 62 34 52l2 18zM47 62l13-10-2 18z"/>
    }
    :lens => {
      <Cord color="#6b4a33" width={9} path="M60 62 86 88"/>
      <circle fill="#d9a534" cx="41" cy="41" r="30"/>
      <circle fill="#d7f0f7" cx="41" cy="41" r="22"/>
      <path stroke="#ffffff" stroke-width="4" d="M28 40q1-11 12-13"/>
    }
    :balaclava => {
      <path
        fill="#4f6b7d"
        d="M20 46Q20 8 50 8t30 38q0 20-10 30l8 16H22l8-16Q20 66 20 46zM32 42q0 11 18 11t18-11q0-9-18-9t-18 9z"
      />
      <path stroke="#7f9bad" stroke-width="2" d="M34 80l-3 9M44 80l-1 9M56 80l1 9M66 80l3 9"/>
    }
    :mint_cake => {
      <path fill="#fffefb" d="M60 26l32 4-2 44-30-2z"/>
      <path d="M76 28l-1 45M62 50l29 2"/>
      <path fill="#3f8fb5" d="M8 26h54l4 8-4 8 4 8-4 8 4 8-4 8H8z"/>
      <path fill="#fffefb" d="M14 64l14-28 8 14 6-8 12 22z"/>
    }
    :medal => {
      <path fill="#3f6fb5" d="M24 6h18l14 42H42z"/>
      <path fill="#d9503f" d="M76 6H58L44 48h14z"/>
      <circle fill="#f0c654" cx="50" cy="68" r="24"/>
      <path fill="#d9a534" d="M50 53l4 10 11 1-8 7 2 11-9-6-9 6 2-11-8-7 11-1z"/>
    }
    :specimen => {
      <rect fill="#6b4a33" x="8" y="16" width="84" height="68" rx="3"/>
      <rect fill="#fff9e8" x="15" y="23" width="70" height="54" rx="0"/>
      <path fill="#8fb5a0" d="M50 50Q28 54 34 70q13 2 16-16 3 18 16 16 6-16-16-20z"/>
      <path fill="#b7d6b8" d="M50 46Q34 28 20 32q0 22 30 20 30 2 30-20-14-4-30 14z"/>
      <Cord color="#6b4a33" width={3} path="M50 42v18"/>
      <path d="M33 41h0M67 41h0M49 39l-5-8M51 39l5-8"/>
    }
    else => {}
  }
}
