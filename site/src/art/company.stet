// Whoever and whatever else is at an occasion. They stand around the origin, with their feet on it,
// facing left.
import ../rules/occasion { Company, Verdict }
import ./figure { Figure, Head, Pose }
import ./looks { Look }
import ./pen { Cord }
import ./props { Bell, Flags, Foghorn, Tomatoes, Trap }

// Each person, from the back to the front, with how far to the right of the origin they stand.
table people(company: Company) -> List<(Look, Int)> {
  :girl          => [(:girl, 0)]
  :boy           => [(:boy, 0)]
  :father        => [(:bearded_man, 0)]
  :young_woman   => [(:young_woman, 0)]
  :young_man     => [(:young_man, 0)]
  :woman         => [(:woman, 0)]
  :gentleman     => [(:gentleman, 0)]
  :official      => [(:official, 0)]
  :skipper       => [(:skipper, 0)]
  :bishop        => [(:bishop, 0)]
  :old_woman     => [(:old_woman, 0)]
  :old_man       => [(:old_man, 0)]
  :ines          => [(:ines, 10)]
  :sister        => [(:sister, 0)]
  :wedding       => [(:bishop, 24), (:bride, -98)]
  :brothers      => [(:bearded_man, -26), (:young_man, 48)]
  :family        => [(:gentleman, -48), (:bearded_man, 54), (:woman, 3)]
  :commissioners => [(:official, -48), (:official, 54), (:official, 3)]
  :crowd         => [(:bearded_man, -48), (:woman, 54), (:old_woman, 3)]
  :bunting       => [(:girl, 56)]
  :tomatoes      => [(:old_man, 54)]
  :committee     => []  // They're on a call, so the laptop draws them.
  :nobody or :reindeer or :donkey or :sheep or :swan or :moth or :bell or :foghorn or :trap => []
}

table pose(company: Company, mood: Verdict?) -> Pose {
  :ines     | _    => :offering_a_hand
  :tomatoes | none => :napping
  _         | _    => :standing
}

pub view Bystander(company: Company, mood: Verdict?) {
  for i, (look, x) in people(company) key i {
    // Inês and the bride are happy however it went.
    face = if look is :ines | :bride { mood.map(_ => Verdict.triumph) } else { mood }
    <g transform="translate({x} 0) scale({if look.is_child { 0.8 } else { 1.04 }})">
      <Figure look={look} mood={face} pose={pose(company, mood)}/>
    </g>
  }
  match company {
    :committee => <g data-thing="laptop"><VideoCall mood={mood}/></g>
    :reindeer => <g data-thing="reindeer"><Reindeer/></g>
    :donkey => <g data-thing="donkey"><Donkey/></g>
    :sheep => <g data-thing="sheep"><Sheep/></g>
    :swan => <g data-thing="swan"><Swan/></g>
    :moth => if mood is some(:scrape | :triumph) { <Moth/> }
    :bunting => <g data-thing="flags"><Flags verdict={mood}/></g>
    :bell => <g data-thing="bell"><Bell verdict={mood}/></g>
    :tomatoes => <g data-thing="tomatoes"><Tomatoes verdict={mood}/></g>
    :foghorn => <g data-thing="foghorn"><Foghorn verdict={mood}/></g>
    :trap => <g data-thing="trap"><Trap verdict={mood}/></g>
    else => {}
  }
}

view VideoCall(mood: Verdict?) {
  <Cord color="#8c5c33" width={7} path="M-58-58V-4M58-58v54"/>
  <rect fill="#a9743f" x="-76" y="-68" width="152" height="11" rx="3"/>
  <rect fill="#3a3550" x="-64" y="-158" width="128" height="82" rx="6"/>
  <path fill="#b9c0cc" d="M-64-77H64l7 9H-71z"/>
  <g class="screen">
    for i, look in [Look.woman, :gentleman, :young_man] key i {
      <g transform="translate({i * 40 - 40} -84)">
        <rect fill="#dbe8e4" stroke="none" x="-19" y="-66" width="38" height="66" rx="3"/>
        <g data-look={look.name} transform="translate(0 49) scale(0.58)">
          <path fill={look.shirt} d="M-29-86q0-27 29-27t29 27z"/>
          <Head look={look} mood={mood}/>
        </g>
      </g>
    }
  </g>
}

view Reindeer() {
  <Cord
    color="#e6d3ae"
    width={4}
    path="M-42-122q-14-16-8-38M-49-140l-15-8M-30-122q14-14 12-38M-21-140l15-6"
  />
  <Cord color="#8c5c33" width={8} path="M-18-50V-4M-2-50v44M38-50V-4M52-54v48M58-82l10-8"/>
  <ellipse fill="#a9743f" cx="18" cy="-66" rx="46" ry="25"/>
  <Cord color="#f3e6cf" width={22} path="M-18-74l-16-28"/>
  <path fill="#a9743f" d="M-24-118l14-6-8 16q-2 16-24 18l-22 2q-12-8 0-16l14-14q12-8 26 0z"/>
  <circle fill="#2b2433" cx="-67" cy="-96" r="4"/>
  <path d="M-46-110h7M-42-108v2"/>
}

view Donkey() {
  <path d="M60-76q14 10 10 36"/>
  <Cord color="#8b8794" width={9} path="M-18-50V-4M-2-50v44M38-50V-4M52-54v48"/>
  <ellipse fill="#a19daa" cx="18" cy="-64" rx="46" ry="26"/>
  <Cord color="#a19daa" width={22} path="M-16-72l-16-26"/>
  <path fill="#a19daa" d="M-46-114q-12-40 0-40t8 38zM-34-116q4-40 14-36t-4 40z"/>
  <path fill="#a19daa" d="M-20-112q4 20-20 28l-22 6q-16-8-6-22l20-18q16-8 28 6z"/>
  <ellipse fill="#efe6d8" cx="-62" cy="-89" rx="12" ry="11"/>
  <path d="M-44-106h7M-40-104v2M-66-92h0"/>
  <path fill="#8fb53f" d="M-68-82q-16 2-14 16 16 2 18-14z"/>
}

view Sheep() {
  <Cord color="#3a3550" width={5} path="M-16-26V-3M-2-26v22M24-26V-3M36-26v22"/>
  <path
    fill="#fffefb"
    d="M-26-66q8-16 24-8 14-12 28 0 20-2 20 16 14 12 0 24-2 16-20 10-14 10-28 0-18 6-24-10-14-16 0-32z"
  />
  <path fill="#4a4466" d="M-48-70l-14 2 10 8q-4 22 12 24 16-2 14-24l10-8-14-2q-10-6-18 0z"/>
  <path stroke="#fffefb" stroke-width="5" d="M-45-58h0M-34-58h0"/>
}

view Swan() {
  <Cord color="#fffefb" width={13} path="M-30-40q-26-20-4-56t-10-32"/>
  <path fill="#e9832f" d="M-48-136l-22 10 22 6z"/>
  <path fill="#fffefb" d="M-44-44q30-16 70-12l40-22q6 62-46 62h-40q-26-4-24-28z"/>
  <path d="M-4-42q24 20 48-10M-40-130h0"/>
  <circle fill="#8c5c33" cx="-20" cy="-10" r="10"/>
  <circle fill="#8c5c33" cx="30" cy="-10" r="10"/>
}

view Moth() {
  <path fill="rgb(255 247 214 / 0.25)" stroke="none" d="M-30-180a46 46 0 1 0 .1 0z"/>
  <path fill="#b9c0cc" d="M-30-132q-22 4-16 22 13 2 16-18 3 20 16 18 6-18-16-22z"/>
  <path fill="#e4e9f2" d="M-30-138q-16-20-34-16 0 24 34 22 34 2 34-22-18-4-34 16z"/>
  <Cord color="#6d6577" width={3} path="M-30-142v20"/>
  <path d="M-49-144h0M-11-144h0"/>
}
