// St Orran: your trial at the lighthouse, and Bea's hunt for a moth.
import ../rules/game { Schedule }
import ../rules/occasion { Mishap, Occasion, Recipient }

pub const schedule = Schedule { yours, theirs, big_day }

const yours = [
  Occasion {
    day: :monday,
    title: "The mail boat",
    need: :warmth,
    bar: 4,
    mishap: Mishap { harm: :stain(:oil), story: "The engine cleared its throat." },
    place: :harbor,
    company: :skipper,
    setup: "You wrote “thrives in all weathers” on the form. The only seat on the mail boat is on top of the mail.",
    triumph: "You arrive dry, rosy and whistling. The skipper radios ahead that this one might do.",
    scrape: "You arrive able to speak, though not yet in sentences.",
    disaster: "You are signed for, along with the parcels, as “damaged in transit.”",
  },
  Occasion {
    day: :tuesday,
    title: "The Commissioners",
    need: :dignity,
    bar: 5,
    mishap: Mishap {
      harm: :stain(:ink),
      story: "The Chairman stamped the form with feeling, and missed.",
    },
    place: :parlor,
    company: :commissioners,
    setup: "Three Commissioners of Lights have come to look you over. Between them they have eleven feet of gold braid.",
    triumph: "One of them salutes by accident, and the others feel that they had better.",
    scrape: "They write “presentable,” and then add a question mark.",
    disaster: "They ask if the candidate will be along soon.",
  },
  Occasion {
    day: :wednesday,
    title: "The old keeper",
    need: :gift,
    bar: 5,
    place: :lighthouse,
    company: :old_woman,
    setup: "Mrs. Isbister has kept the light for forty-one years and doesn’t want to stop. She has not yet said a word to you.",
    triumph: "She says “Well.” Then she talks until midnight, and shows you where to kick the generator.",
    scrape: "She says “Hm.” The skipper tells you that this is a lot.",
    disaster: "She goes up the tower and pulls the ladder after her.",
  },
  Occasion {
    day: :thursday,
    title: "The foghorn",
    need: :string,
    bar: 4,
    mishap: Mishap { harm: :wound, story: "The foghorn’s lever has a kick like a horse." },
    place: :lighthouse,
    company: :foghorn,
    setup: "Fog is coming in, a tanker is coming with it, and the foghorn’s cord has just come off in your hand.",
    triumph: "The horn speaks. The tanker turns. Puffins fall off ledges for a mile around.",
    scrape: "You get a sort of moo out of it. The tanker stops, from curiosity.",
    disaster: "You stand on the gallery shouting “HOOOONK.” It works, but it goes in the report.",
  },
  Occasion {
    day: :friday,
    title: "A sheep on a ledge",
    need: :string,
    bar: 5,
    mishap: Mishap {
      harm: :stain(:mud),
      story: "The sheep expressed her thanks by shaking herself.",
    },
    place: :hillside,
    company: :sheep,
    setup: "The keeper’s duties include “sundry.” Sundry turns out to be a ewe, who is twelve feet down the cliff.",
    triumph: "Up she comes, revolving slowly. She now follows you everywhere.",
    scrape: "You get her up to a better ledge.",
    disaster: "The coast guard rescues you. The ewe walks up by herself.",
  },
  Occasion {
    day: :saturday,
    title: "The power cut",
    need: :warmth,
    bar: 5,
    place: :lighthouse_in_sleet,
    setup: "The generator has died in a sleet storm. Someone has to sit on the gallery and turn the lens by hand until morning.",
    triumph: "One flash every ten seconds, all night. In the morning a trawler leaves a box of kippers on the step.",
    scrape: "The light keeps turning, though ships report that it seemed to be trembling.",
    disaster: "Mrs. Isbister takes over at one o’clock, in her nightgown, without comment.",
  },
  Occasion {
    day: :sunday,
    title: "The island dance",
    need: :dignity,
    bar: 6,
    mishap: Mishap {
      harm: :stain(:custard),
      story: "The Dashing White Sergeant went through the trifle.",
    },
    place: :theater,
    company: :crowd,
    setup: "All fifty-two islanders have a say in the appointment, and all of them are in the hall, in their best.",
    triumph: "You are asked for every dance, and Mrs. Isbister has the last. The job is yours.",
    scrape: "You are turned the right way by many kind hands. The job is yours, on probation.",
    disaster: "You are given the coats to hold. But nobody else applied, so the job is yours.",
  },
]

const big_day = Occasion {
  day: :big_day,
  title: "The first watch",
  need: :warmth,
  bar: 5,
  place: :lighthouse_by_night,
  setup: "The boat has gone, and the light is yours. It’s a long night at the top of a cold tower, with only what you packed.",
  triumph: "You are warm right through. The beam goes round, and far out someone flashes a lamp to say good evening.",
  scrape: "You stamp, and make tea, and stamp. At dawn the light is still turning and you’re still there.",
  disaster: "It is the coldest night of your life. You keep the light going anyway, and order a catalog.",
}

// These arrive as texts, so they are in Bea's own words.
const theirs = [
  Occasion {
    day: :monday,
    title: "The landowner",
    need: :dignity,
    bar: 4,
    place: :parlor,
    company: :gentleman,
    setup: "Need the laird’s leave to trap on his moor. He dislikes scientists. Must pass for a person.",
    triumph: "Leave granted. Also sherry. He believes I am a countess. Did not correct him.",
    scrape: "Leave granted for the boggy half.",
    disaster: "Was directed to the tradesmen’s entrance, then through it, then out. Will trespass.",
  },
  Occasion {
    day: :tuesday,
    title: "First night on the moor",
    need: :warmth,
    bar: 4,
    mishap: Mishap { harm: :stain(:mud), story: "The moor was not solid where indicated." },
    place: :night,
    company: :sheep,
    setup: "Method: sit still on a moor from dusk to dawn. Forecast: two degrees. Equipment: yours.",
    triumph: "Nine hours, no shivering. 41 species. None the right one. Best night in years.",
    scrape: "Six hours. 12 species. Handwriting illegible after the ninth.",
    disaster: "Abandoned at 23:10. One species observed (sheep).",
  },
  Occasion {
    day: :wednesday,
    title: "Building a trap",
    need: :string,
    bar: 4,
    mishap: Mishap {
      harm: :wound,
      story: "The wind reached force eight. The apparatus reached the next field.",
    },
    place: :hillside,
    company: :trap,
    setup: "Have built a moth trap from a lampshade and a lobster pot. It lacks only something to hold it together.",
    triumph: "Trap holds. Outperforms the commercial model. May publish.",
    scrape: "Trap holds if not looked at.",
    disaster: "Trap is now two things again.",
  },
  Occasion {
    day: :thursday,
    title: "The witness",
    need: :gift,
    bar: 4,
    place: :parlor,
    company: :old_man,
    setup: "A Mr. Flett, 94, saw the moth as a boy. Will not say where. I am told that people respond to presents.",
    triumph: "He drew a map. Then held my hand for some time. Did not hate it.",
    scrape: "He pointed. It narrows things down to the north.",
    disaster: "He pretended to be asleep. Eyes were open.",
  },
  Occasion {
    day: :friday,
    title: "The funding committee",
    need: :dignity,
    bar: 5,
    mishap: Mishap {
      harm: :stain(:cocoa),
      story: "The Dean said “extinct,” and a mug was put down too hard.",
    },
    place: :parlor,
    company: :committee,
    setup: "Video call with the committee. They wish to end the project. Have 10 minutes to look like a sound investment.",
    triumph: "Funded for three years. The Dean said I seemed “different.” Thank you.",
    scrape: "Funded until Monday.",
    disaster: "Not funded. Continuing regardless. Have been told this is a pattern.",
  },
  Occasion {
    day: :saturday,
    title: "The boy with the boat",
    need: :gift,
    bar: 5,
    place: :harbor,
    company: :boy,
    // Whisky is no gift for a boy of eleven.
    other_recipient: Recipient {
      gift: :whisky,
      company: :father,
      preamble: "This one is for the boy’s father, who has the last word on the boat.",
      note: "It’s for the boy’s father.",
      method: "Handed the whisky to the boy’s father, who sent his son down to the boat.",
    },
    setup: "Only place left is the sea stack. Only boat belongs to a child of eleven. He does not accept money.",
    triumph: "Passage secured. He has also asked what a pupa is. Talked for two hours. He may be a colleague.",
    scrape: "Passage secured. I am to row.",
    disaster: "No deal. Will wade at low tide. He intends to watch.",
  },
  Occasion {
    day: :sunday,
    title: "The last night",
    need: :warmth,
    bar: 5,
    mishap: Mishap { harm: :wound, story: "A fulmar objected to sharing its ledge." },
    place: :night,
    company: :moth,
    setup: "On the stack. Last night of the flight season. If it comes it will be near dawn, and I must be perfectly still. Cannot be still if cold.",
    triumph: "04:52. It landed on my sleeve. Stayed eleven minutes. It is not extinct. Forgive typing. Something in eye.",
    scrape: "04:52. Saw it. Shivered. It left. One blurred photograph. It is enough. It is alive.",
    disaster: "Too cold. Came down at 03:00. Found one wing scale on my hat, of the right gray. Next year, then.",
  },
]
