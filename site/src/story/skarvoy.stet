// Skarvøy: your sister's wedding, and Ottoline's return to the stage.
import ../rules/game { Schedule }
import ../rules/occasion { Mishap, Occasion }

pub const schedule = Schedule { yours, theirs, big_day }

const yours = [
  Occasion {
    day: :monday,
    title: "The open ferry",
    need: :warmth,
    bar: 4,
    mishap: Mishap { harm: :wound, story: "The ferry met the pier sooner than expected." },
    place: :harbor,
    company: :skipper,
    setup: "The boat to the family’s island takes ninety minutes and has no inside. You are dressed for an airplane.",
    triumph: "You step ashore glowing. The groom’s father, who has never been cold in his life, nods at you.",
    scrape: "You arrive with feeling in most of your fingers, and use them to wave.",
    disaster: "You are lifted off the ferry in a sitting position and propped by the stove.",
  },
  Occasion {
    day: :tuesday,
    title: "The groom’s grandmother",
    need: :gift,
    bar: 4,
    place: :parlor,
    company: :old_woman,
    setup: "Bestemor is ninety-six and decides things. It is customary to bring her something from your homeland.",
    triumph: "She turns it over for a long time, then moves the king’s portrait to make room for it.",
    scrape: "She says a word that the groom translates, after a pause, as “unusual.”",
    disaster: "She looks at you, then at your sister, and asks the groom whether it’s hereditary.",
  },
  Occasion {
    day: :wednesday,
    title: "Forty yards of bunting",
    need: :string,
    bar: 4,
    mishap: Mishap {
      harm: :stain(:paint),
      story: "The rafters had been painted that morning. There was a sign, in Norwegian.",
    },
    place: :chapel,
    company: :bunting,
    setup: "The flower girl has cut out six hundred little flags. Nobody ordered anything to hang them on.",
    triumph: "The flags fly from door to altar. The flower girl promotes you to assistant.",
    scrape: "It reaches halfway. You agree to call that the bride’s side.",
    disaster: "You lay six hundred flags on the floor in a line. Then somebody opens the door.",
  },
  Occasion {
    day: :thursday,
    title: "Dinner with the bishop",
    need: :dignity,
    bar: 5,
    mishap: Mishap {
      harm: :stain(:beetroot),
      story: "The bishop made a point with a forkful of beetroot.",
    },
    place: :parlor,
    company: :bishop,
    setup: "The bishop likes to look over both families before he’ll marry them. You have been in the same T-shirt since Sunday.",
    triumph: "He takes you for minor royalty, and gives you his own chair.",
    scrape: "He says that the church has always found room for all sorts.",
    disaster: "He quietly presses some money into your hand as you leave.",
  },
  Occasion {
    day: :friday,
    title: "The northern lights",
    need: :warmth,
    bar: 4,
    mishap: Mishap {
      harm: :stain(:cocoa),
      story: "When the sky lit up, the maid of honor threw up both hands. One held cocoa.",
    },
    place: :night,
    company: :sister,
    setup: "Your sister’s last party is six hours of lying on a frozen lake, looking up.",
    triumph: "At three, the sky turns green. Everyone else has gone in, so it’s just you and your sister, talking.",
    scrape: "You see the lights, though with the shivering you see two of each.",
    disaster: "You miss the best display in forty years from inside a running car.",
  },
  Occasion {
    day: :saturday,
    title: "The reindeer is loose",
    need: :string,
    bar: 5,
    mishap: Mishap { harm: :wound, story: "The reindeer had antlers, and views." },
    place: :hillside,
    company: :reindeer,
    setup: "Knut, who is to pull the bridal sleigh, has eaten his halter and is walking toward Finland.",
    triumph: "You lead Knut home down the main street. People come out of the shops to clap.",
    scrape: "You hold on. Knut goes home eventually, by a route of his own, and so do you.",
    disaster: "Knut reaches Finland. The sleigh will be pulled by the groom’s cousins.",
  },
  Occasion {
    day: :sunday,
    title: "The rehearsal speech",
    need: :dignity,
    bar: 5,
    place: :theater,
    company: :crowd,
    setup: "Two hundred herring people have put down their forks. You are to speak for your side of the family.",
    triumph: "Men who have been shipwrecked weep openly. Bestemor bangs the table with her stick.",
    scrape: "They laugh warmly, at different places from the ones that you had marked.",
    disaster: "In the silence afterward, you can hear the tide going out.",
  },
]

const big_day = Occasion {
  day: :big_day,
  title: "Down the aisle",
  need: :dignity,
  bar: 5,
  place: :chapel,
  company: :wedding,
  setup: "Your sister takes your arm at the chapel door. For the first time in a week, whatever you have is your own.",
  triumph: "“You look like yourself,” she whispers, and that’s the photograph that goes on the piano.",
  scrape: "“What happened to you?” she whispers. It takes the whole aisle to tell her, and she arrives laughing.",
  disaster: "In the photographs you have been placed behind the bishop. She loves you anyway.",
}

// These arrive as texts, so they are in Ottoline's own words.
const theirs = [
  Occasion {
    day: :monday,
    title: "Meeting the press",
    need: :dignity,
    bar: 4,
    place: :harbor,
    company: :young_man,
    setup: "The Skarvøy Herald is sending a man to photograph my return. I am at present dressed as a passenger.",
    triumph: "Front page, darling, above the herring prices. They have used the word “ageless.”",
    scrape: "Page six. They have used the word “game.”",
    disaster: "He asked me whether I had seen a famous singer anywhere about.",
  },
  Occasion {
    day: :tuesday,
    title: "Rehearsal in the cannery",
    need: :warmth,
    bar: 4,
    mishap: Mishap {
      harm: :stain(:oil),
      story: "The cannery ceiling still drips cod-liver oil on the high notes.",
    },
    place: :theater,
    setup: "The opera house proves to be a former cannery, and they have kept the refrigeration. I can SEE my top C.",
    triumph: "The voice has thawed! It was all still in there, like a mammoth.",
    scrape: "I got through it. The vibrato was not entirely voluntary.",
    disaster: "I opened my mouth and out came a small gray croak. The oboe laughed.",
  },
  Occasion {
    day: :wednesday,
    title: "The conductor",
    need: :gift,
    bar: 4,
    place: :parlor,
    company: :gentleman,
    setup: "I ought to have mentioned that the conductor is my second husband. He is taking my aria at a gallop, out of spite. I need a peace offering.",
    triumph: "He wept. He says I never gave him anything so personal while we were married. The tempo is mine.",
    scrape: "He has come down from a gallop to a trot.",
    disaster: "He has sped UP. I shall be dead by the second verse, a full act early.",
  },
  Occasion {
    day: :thursday,
    title: "The swan",
    need: :string,
    bar: 4,
    mishap: Mishap {
      harm: :wound,
      story: "The swan came in faster than rehearsed, and did not stop.",
    },
    place: :theater,
    company: :swan,
    setup: "I make my entrance on a swan. The rope has snapped, and the stagehand suggests that I “scoot.”",
    triumph: "I GLIDED, darling. The stagehand took off his cap.",
    scrape: "The swan now arrives in a series of lurches. We are calling it an interpretation.",
    disaster: "I scooted. I have sung at La Scala, and I scooted.",
  },
  Occasion {
    day: :friday,
    title: "Locked out",
    need: :warmth,
    bar: 5,
    mishap: Mishap {
      harm: :stain(:mud),
      story: "The snowplow passed at four, very close, through the only puddle in Norway.",
    },
    place: :night,
    setup: "I could not sleep, so I went out to be frightened on the pier, and the hotel has locked its door until six. It was a night like this when I lost my nerve, you know.",
    triumph: "Warm as a bun. I sang the whole role to the harbor, and a trawler hooted. I am not frightened now.",
    scrape: "I have survived, by marching. I am only somewhat frightened.",
    disaster: "The baker found me at five and put me by the ovens. Let us not speak of it.",
  },
  Occasion {
    day: :saturday,
    title: "The understudy",
    need: :gift,
    bar: 5,
    place: :parlor,
    company: :young_woman,
    setup: "My understudy is twenty-three and better than I ever was. I have been a beast to her all week. I should like to give her something.",
    triumph: "She says that she became a singer because of a record of mine. We have both ruined our faces.",
    scrape: "She thanked me nicely, and checked it for pins.",
    disaster: "She took it as a threat. One has a reputation.",
  },
  Occasion {
    day: :sunday,
    title: "Opening night",
    need: :dignity,
    bar: 5,
    mishap: Mishap {
      harm: :stain(:wine),
      story: "An admirer threw roses, forgetting that he was also holding a glass of wine.",
    },
    place: :theater,
    company: :crowd,
    setup: "Tonight. Nineteen years. The costumes are in the van that is behind the snowplow. I must be Queen of the Gods in whatever you have left.",
    triumph: "ELEVEN curtain calls. They stamped. I had forgotten, darling. I had quite forgotten what it was like.",
    scrape: "Three curtain calls and a kind review. I got to the end, which is more than I did last time.",
    disaster: "They tittered when I came on. But I sang it, every note, and nobody can say that I didn’t.",
  },
]
