// What sets one person apart from another. It's all drawn to fit the body in figure.stet.
import ../rules/item { Owner }
import ./pen { Cord }

// The bride is your sister in her wedding dress.
pub table Look | skin: Literal | hair: Literal | shirt: Literal | legs: Literal | has_glasses: Bool
    | is_child: Bool {
  you         | "#e8b48a" | "#6b4a33" | "#e4e0d8" | "#4f6b9d" | false | false
  ottoline    | "#f7d9c4" | "#d9d2e6" | "#8f2c5a" | "#3a3550" | false | false
  dev         | "#b57a4c" | "#2b2433" | "#7fc7d9" | "#6d6577" | false | false
  bea         | "#7f5236" | "#a9a5ae" | "#7d9a52" | "#8c7550" | true  | false
  ines        | "#d6a273" | "#3d2a22" | "#d9503f" | "#d6a273" | false | false
  sister      | "#e8b48a" | "#8a5a33" | "#1f9a8b" | "#3a3550" | false | false
  bride       | "#e8b48a" | "#8a5a33" | "#fffefb" | "#fffefb" | false | false
  girl        | "#d9a070" | "#8a3d22" | "#f0c654" | "#1f9a8b" | false | true
  boy         | "#f7d9c4" | "#e9832f" | "#c8483c" | "#4f6b9d" | false | true
  young_woman | "#f3cfae" | "#f0c654" | "#3f6fb5" | "#3a3550" | false | false
  young_man   | "#d6a273" | "#3d2a22" | "#e9832f" | "#3a3550" | false | false
  woman       | "#dfae84" | "#5d4a48" | "#5f8a52" | "#8c7550" | false | false
  bearded_man | "#d6a273" | "#5d3620" | "#5b86b8" | "#6b4f24" | false | false
  gentleman   | "#e3b38c" | "#a9a5ae" | "#55505e" | "#55505e" | true  | false
  official    | "#eab596" | "#8b8794" | "#2f3a5c" | "#2f3a5c" | false | false
  skipper     | "#eab596" | "#c9803f" | "#fbd03b" | "#2f3a5c" | false | false
  bishop      | "#f0c3a6" | "#a9a5ae" | "#8f3f8f" | "#8f3f8f" | false | false
  old_woman   | "#f0cdb0" | "#fffefb" | "#7b5f9e" | "#4a4466" | true  | false
  old_man     | "#e6bb98" | "#fffefb" | "#a9743f" | "#6d6577" | false | false
}

pub table look_of(owner: Owner) -> Look {
  :you      => :you
  :ottoline => :ottoline
  :dev      => :dev
  :bea      => :bea
}

pub table haircut(look: Look) -> Str {
  :you                            => "M-26-138q-8-30 18-30l6-6 4 6q30-2 24 30-6-8-8-16-18 10-36 2-2 8-8 14z"
  :ottoline                       => "M-26-134q-14-24 6-32-2-22 20-22t20 22q20 8 6 32-4-18-26-20-22 2-26 20z"
  :dev                            => "M-26-138q-6-26 12-28 14-16 34-8-2 4 0 8 10 6 6 28-4-12-10-16-16 6-32 0-6 4-10 16z"
  :bea                            => "M-26-140q-10-14 2-20 2-12 16-10 8-6 16 0 14-2 16 10 12 6 2 20-6-16-26-16t-26 16z"
  :ines                           => "M-27-132q-6-36 27-36t27 36q-4-16-14-24-10 8-32 9-5 5-8 15z"
  :sister or :bride               => "M-27-132q-6-36 27-36t27 36q-20-8-27-26-7 18-27 26z"
  :girl                           => "M-28-122q-10-46 28-46t28 46q-6-12-6-28-22 4-44 0 0 16-6 28z"
  :boy                            => "M-26-140l-4-18 8 1 2-13 9 6 9-10 7 9 11-5 2 12 11 1-3 17q-6-12-26-12t-26 12z"
  :young_woman                    => "M-26-136q-4-31 26-31t26 31q-26-4-36-20-4 14-16 20z"
  :young_man or :bearded_man      => "M-26-138q-4-30 26-30t26 30l-6-6-2-9h-36l-2 9z"
  :woman                          => "M-24-120q-14-2-9-16-6-16 8-24 8-12 25-9 17-3 25 9 14 8 8 24 5 14-9 16 4-24-12-33-16 8-32 4-6 12-4 29z"
  :gentleman                      => "M-26-136q-6-30 16-30 40-8 36 30-8-8-8-20-16 6-30-2-4 14-14 22z"
  :official                       => "M-25-132q-8-12 3-22l3 14zM25-132q8-12-3-22l-3 14zM-13-128q6-9 13-4 7-5 13 4z"
  :skipper or :bishop or :old_man => "M-25-132q-8-12 3-22l3 14zM25-132q8-12-3-22l-3 14z"
  :old_woman                      => "M-25-134q-12-8-3-18 0-12 14-12 14-10 28 0 14 0 14 12 9 10-3 18-2-20-25-22-23 2-25 22z"
}

// Whatever hangs behind the head and shoulders.
pub view BackHair(look: Look) {
  match look {
    :ines => <path fill={look.hair} d="M-26-150q-16 16-8 32-14 16-2 34h72q12-18-2-34 8-16-8-32z"/>
    :young_woman => <path fill={look.hair} d="M14-164q30-12 28 20-2 22 6 36-26-2-24-34z"/>
    :bride => <path fill="#f4f1fa" d="M-18-162Q-44-130-42-70h88q0-60-28-92z"/>
    else => {}
  }
}

// Whatever is worn over the shirt and legs.
pub view Outfit(look: Look) {
  match look {
    :dev => {
      <ellipse cy="-82" rx="11" ry="13" fill="#fffefb"/>
      <circle cy="-80" r="5" fill="#fbd03b"/>
    }
    :ines => <path fill={look.shirt} d="M-22-66h44l14 46q-36 10-72 0z"/>
    :young_woman | :woman | :old_woman => {
      <path fill={look.shirt} d="M-22-66h44l10 46h-64z"/>
      <path stroke="#fffaf0" stroke-width="4" stroke-dasharray="0 5" d="M-13-110q13 20 26 0"/>
    }
    :sister => <path stroke="#fffaf0" d="M-21-74l7-7 7 7 7-7 7 7 7-7 7 7"/>
    :bride => {
      <path fill={look.shirt} d="M-22-68h44q8 40 26 68h-96q18-28 26-68z"/>
      <path d="M-12-50l-8 42M12-50l8 42"/>
      <path fill="#5f8a52" d="M37-40 22-66h30z"/>
      for x in [27, 47, 37] {
        <circle fill="#f4a0b4" cx={x} cy={if x == 37 { -74 } else { -66 }} r="7"/>
      }
    }
    :gentleman => {
      <path fill="#fffefb" d="M-13-112h26L0-74z"/>
      <path fill="#b4262f" stroke-width="1.5" d="M0-110l5 22-5 10-5-10z"/>
    }
    :official => <path fill="#f0c654" d="M-20-108l42 46v10l-48-50z"/>
    :bishop => {
      <path fill={look.shirt} d="M-22-66h44l6 58h-56z"/>
      <Cord color="#f0c654" width={3} path="M0-100v24M-8-92h16"/>
    }
    :old_man => {
      <path d="M0-92v42"/>
      <Cord color="#5d3620" width={3} path="M-32-56q-12-10-12 4V-3"/>
    }
    else => {}
  }
}

// Beards, hats and the like, which go over the hair and under the eyes and mouth.
pub view Features(look: Look) {
  if look is :bearded_man | :skipper {
    <path fill={look.hair} d="M-26-136q0 32 26 32t26-32q-6 8-14 6-12-6-24 0-8 2-14-6z"/>
    <ellipse fill={look.skin} stroke="none" cy="-122" rx="12" ry="7"/>
  }
  if look is :sister | :bride {
    <path
      fill={look.hair}
      d="M22-130q12 2 7 12 8 6 1 13 6 7-1 12l3 10-12-2 2-8q-8-6-2-12-7-7 0-13-4-6 2-12z"
    />
  }
  if look is :ines | :young_woman | :woman | :sister | :bride {
    <path stroke="rgb(217 80 63 / 0.3)" stroke-width="8" d="M-16-130h0M16-130h0"/>
  }
  match look {
    :ines => {
      for x in [-26, 26] { <circle stroke="#f0c654" cx={x} cy="-123" r="5"/> }
      <circle fill="#fffefb" stroke-width="1.5" cx="21" cy="-158" r="8"/>
      <circle fill="#f0c654" stroke="none" cx="21" cy="-158" r="3"/>
    }
    :bride => <path
      stroke="#fffefb"
      stroke-width="8"
      stroke-dasharray="0 9"
      d="M-21-159q21-17 43 1"
    />
    :young_man => <path fill={look.hair} stroke-width="1.5" d="M-11-128q11-8 22 0z"/>
    :skipper => {
      <path fill="#fffefb" d="M-24-154q-10-20 24-20t24 20z"/>
      <path fill="#2f3a5c" d="M-25-156h50v6q-25 6-50 0z"/>
    }
    :bishop => {
      <path fill="#fffaf0" d="M-22-153q-6-24 22-42 28 18 22 42z"/>
      <path stroke="#d9a520" stroke-width="4" d="M0-184v24M-8-174h16"/>
    }
    :old_man => {
      <path fill={look.hair} d="M-25-132q0 30 25 42 25-12 25-42-8 4-13 1-12-6-24 0-5 3-13-1z"/>
      <path fill={look.hair} stroke-width="1.5" d="M-17-143q5-9 14-3zM17-143q-5-9-14-3z"/>
      <path stroke-width="1.2" d="M-10-154q10-3 20 0M-7-158q7-2 14 0"/>
    }
    else => {}
  }
}
