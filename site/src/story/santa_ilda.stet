// Santa Ilda: your great-aunt's will, and Dev's attempt to propose.
import ../rules/game { Schedule }
import ../rules/occasion { Mishap, Occasion }

pub const schedule = Schedule { yours, theirs, big_day }

const yours = [
  Occasion {
    day: :monday,
    title: "The reading of the will",
    need: :dignity,
    bar: 4,
    mishap: Mishap {
      harm: :stain(:ink),
      story: "The notary shook his fountain pen to get it started. It started.",
    },
    place: :parlor,
    company: :gentleman,
    setup: "The notary has been told to expect a person of substance. You slept in your clothes.",
    triumph: "He stands up when you come in, and reads the whole will in his best voice.",
    scrape: "He asks to see your passport, and later asks to see it again.",
    disaster: "He assumes that you have come about the drains, and shows you the drains.",
  },
  Occasion {
    day: :tuesday,
    title: "The donkey comes with it",
    need: :string,
    bar: 4,
    mishap: Mishap { harm: :wound, story: "The donkey sat down without warning." },
    place: :hillside,
    company: :donkey,
    setup: "Clause four: you also inherit Senator, a donkey. He is in the mayor’s lettuces, and you have nothing to lead him by.",
    triumph: "Senator follows you like a lamb. It’s agreed in the café that he knows family when he sees it.",
    scrape: "You get him out of the mayor’s lettuces and into the priest’s.",
    disaster: "Senator finishes the lettuces and starts on the mayor’s laundry.",
  },
  Occasion {
    day: :wednesday,
    title: "The mayor’s birthday",
    need: :gift,
    bar: 4,
    place: :square,
    company: :official,
    setup: "The mayor must sign for you. It is his birthday, and he hasn’t forgotten the lettuces.",
    triumph: "He is delighted, and declares a half holiday so that he can show it to people.",
    scrape: "He signs, but in pencil.",
    disaster: "He mislays your papers while you watch, by putting them in the fountain.",
  },
  Occasion {
    day: :thursday,
    title: "The frost watch",
    need: :warmth,
    bar: 5,
    mishap: Mishap { harm: :stain(:oil), story: "A smudge pot coughed at the wrong moment." },
    place: :night,
    company: :old_man,
    setup: "A late frost is coming for the almond blossom. Every household sits up all night to feed the fires, and you are now a household.",
    triumph: "Not a blossom is lost. At dawn a neighbor passes you the flask without looking, as he would to anyone.",
    scrape: "You save the half of the orchard that you were jogging around.",
    disaster: "You are found at dawn asleep against Senator, and the fires are out.",
  },
  Occasion {
    day: :friday,
    title: "The bell rope",
    need: :string,
    bar: 4,
    place: :chapel,
    company: :bell,
    setup: "Your aunt rang the noon bell for fifty years. You give it one pull, and the rope comes down on your head. It is 11:52.",
    triumph: "Noon rings out on the dot. All over the valley, people sit down to lunch.",
    scrape: "Noon is at twenty past, and rather faint.",
    disaster: "There is no noon. Nobody has lunch. It will be spoken of for a generation.",
  },
  Occasion {
    day: :saturday,
    title: "The schoolchildren",
    need: :gift,
    bar: 5,
    place: :square,
    company: :girl,
    setup: "Every year your aunt gave the prize at the school race. The winner is standing in front of you with her hands out.",
    triumph: "She runs a whole extra lap, holding it over her head.",
    scrape: "She says thank you, after a nudge from her mother.",
    disaster: "She says that your aunt once gave a goat.",
  },
  Occasion {
    day: :sunday,
    title: "The procession",
    need: :dignity,
    bar: 6,
    mishap: Mishap {
      harm: :stain(:wine),
      story: "The blessing of the new wine is done with a hose.",
    },
    place: :square,
    company: :crowd,
    setup: "Your family has always walked directly behind the saint. The whole village is watching, and tonight it votes.",
    triumph: "You walk so gravely that an old woman crosses herself at you. The vote is unanimous.",
    scrape: "You are moved back a little, behind the band. The vote is close, but you’re in.",
    disaster: "You are asked to walk behind Senator, with a bucket. You get in by one vote, out of pity.",
  },
]

const big_day = Occasion {
  day: :big_day,
  title: "The keeper of the key",
  need: :gift,
  bar: 5,
  place: :parlor,
  company: :old_woman,
  setup: "Dona Graça was your aunt’s friend for seventy years. She has the key in her apron, and she would like to see what you have brought of your own.",
  triumph: "She holds it a long while. “Ilda would have chosen just this,” she says. The key is already on the table.",
  scrape: "She sniffs, and hands over the key. The back door’s key.",
  disaster: "She will keep the key for now. But you may come for coffee tomorrow, and the day after, and she’ll see.",
}

// These arrive as texts, so they are in Dev's own words.
const theirs = [
  Occasion {
    day: :monday,
    title: "Meeting her father",
    need: :dignity,
    bar: 4,
    place: :parlor,
    company: :gentleman,
    setup: "meeting Inês’s dad in an hour. he’s a judge. he thinks i’m in “live events.” i am wearing a t-shirt with a cartoon egg on it",
    triumph: "HE CALLED ME “SENHOR.” he asked my opinion on interest rates!! i said they were interesting",
    scrape: "he shook my hand and then looked at his hand. but i’m allowed back",
    disaster: "he gave me his car keys. he thought i was the valet. i parked it",
  },
  Occasion {
    day: :tuesday,
    title: "The sardine boat",
    need: :warmth,
    bar: 4,
    mishap: Mishap {
      harm: :stain(:oil),
      story: "A crate of sardines came aboard at chest height.",
    },
    place: :harbor,
    company: :brothers,
    setup: "her brothers are taking me fishing at 4am to “get to know me.” nobody said the sea would be this cold. it’s SOUTH",
    triumph: "didn’t shiver once. caught a sardine. produced it from Rui’s ear. i think i have brothers now",
    scrape: "survived. they’ve given me a nickname and Inês won’t translate it",
    disaster: "they turned the boat around for me. first time since 1974 apparently",
  },
  Occasion {
    day: :wednesday,
    title: "Her mother",
    need: :gift,
    bar: 4,
    place: :parlor,
    company: :woman,
    setup: "lunch with her mom. i bought the perfect present and then cleverly left it on the plane",
    triumph: "she cried and gave me a fourth helping. Inês says even the judge only gets three",
    scrape: "she said “how thoughtful” and put it in a drawer. a nice drawer though",
    disaster: "she was so gracious about it. it was horrible",
  },
  Occasion {
    day: :thursday,
    title: "Grandpa’s tomatoes",
    need: :string,
    bar: 4,
    mishap: Mishap {
      harm: :stain(:mud),
      story: "The watering can was fuller than it looked, and the bed was steeper.",
    },
    place: :hillside,
    company: :tomatoes,
    setup: "i leaned on her grandpa’s prize tomatoes and they’ve all sort of lain down. he’s napping. i have 20 minutes",
    triumph: "all standing. he says they’ve never looked better and it must be the weather. greatest trick i’ve ever done",
    scrape: "they’re upright if you tilt your head. he tilted his head",
    disaster: "he woke up and i was just standing there holding up two tomato plants. i stayed like that till dinner",
  },
  Occasion {
    day: :friday,
    title: "The serenade",
    need: :warmth,
    bar: 5,
    mishap: Mishap {
      harm: :wound,
      story: "The rosebush under the balcony was closer than it looked.",
    },
    place: :night,
    setup: "it’s traditional to stand under her window all night?? her brothers told me. starting to think it’s not traditional. very cold. staying anyway",
    triumph: "it is NOT traditional. she came down at 2 and we sat on the wall till sunrise, perfectly cozy",
    scrape: "lasted till 3. she says the teeth chattering was a nice rhythm section",
    disaster: "wrong window. it was the judge’s. he brought me a blanket and we didn’t speak",
  },
  Occasion {
    day: :saturday,
    title: "The truth comes out",
    need: :dignity,
    bar: 5,
    mishap: Mishap {
      harm: :stain(:custard),
      story: "A small cousin, overcome, let go of a custard tart.",
    },
    place: :square,
    company: :family,
    setup: "i’m going to tell them i’m a children’s magician. at the big family dinner. i just want to look like someone who’s fine with it",
    triumph: "told them. silence. then the JUDGE asked if i could do the one with the coin. he’s wanted to learn since he was six",
    scrape: "told them. her mom said “well, it’s indoor work”",
    disaster: "told them. they said they knew. they said it was the only possible explanation",
  },
  Occasion {
    day: :sunday,
    title: "The question",
    need: :string,
    bar: 4,
    place: :night,
    company: :ines,
    setup: "ok. tonight’s the night. and the ring went wherever my suitcase went. so i’m going to have to tie something around her finger",
    triumph: "SHE SAID YES. she says she doesn’t want the real ring, she wants this one. i can’t feel my legs",
    scrape: "she said yes!!! it fell off twice but she said yes both times",
    disaster: "ended up drawing the ring on with a pen. she said “ask me again when you’ve got your luggage.” but she was smiling",
  },
]
