// What each stranger says, apart from the news of their own week.
import ../rules/item { Need, Owner }
import ../rules/manners { Offense }
import ../rules/occasion { Verdict }

// The Text in a line is an item's noun.
pub type Line =
  | hello
  | predicament
  | any_rules
  | noted(Text)
  | relieved(Text)
  | yes
  | yes_though_dear
  | not_yet
  | not_ever
  | heard(Verdict)
  | hurt(Offense)
  | unsuspecting
  | may_i_borrow(Text)
  | may_i_use_up(Text)
  | may_i_give(Text)
  | good_idea(Text)  // This and the next three answer a suggestion.
  | no_use(Text, Need)
  | you_forbade(Text)
  | second_best(Text)
  | curious
  | touched
  | nothing_left
  | mended(Text)
  | good_luck
  // These are said at the exchange.
  | you_marked(Text)
  | you_used_up(Text)
  | you_gave(Text)
  | heartbroken     // Their one priceless thing is gone.
  | appeased(Text)  // A present has settled its grievance.
  | consoled(Text)  // It has left some.
  // These are on the postcard, however you parted.
  | keepsake(Text)
  | still_sore(Text)

// A line that comes up often has several wordings, and `turn` chooses among them.
pub fn say(speaker: Owner, line: Line, turn: Size) -> Text {
  wordings = match speaker {
    :ottoline => ottoline(line)
    :dev => dev(line)
    :bea => bea(line)
    :you => panic("you aren't a stranger")
  }

  wordings[turn % wordings.size]
}

table purpose(need: Need) -> Str {
  :warmth  => "for warmth"
  :dignity => "for dignity"
  :gift    => "as a gift"
  :string  => "as string"
}

table ottoline(line: Line) -> List<Text> {
  :hello              => ["To whom it may concern. I have opened my suitcase and it is full of somebody’s LIFE. Your number was on the label. Ottoline Vane (soprano)"]
  :predicament        => ["Naturally. Now, the pass is shut until Sunday, which is the night that I return to the stage after nineteen years. We shall simply have to be each other."]
  :any_rules          => ["If there’s anything of yours that I mustn’t touch, say so, and it shall be as the grave."]
  :noted(noun)        => ["The {noun}: forbidden. How thrilling.", "I shall not so much as glance at the {noun}.", "Not the {noun}. I have been refused by better, darling, but rarely."]
  :relieved(noun)     => ["The {noun}, restored to me! You are all heart."]
  :yes                => ["But of course.", "Take it, darling, take it.", "Do. It wants an outing."]
  :yes_though_dear    => ["I would not say this to everyone. Yes.", "For you? Yes. Don’t make me think about it."]
  :not_yet            => ["Oh, darling, no. We have only just met.", "I think not. Ask me when we are better friends."]
  :not_ever           => ["No. Not if you were my own child, and on fire."]
  :heard(:triumph)    => ["Brava! Or bravo. I realize that I have no idea.", "I knew that you had presence. One can tell from a person’s packing.", "Marvelous. I take full credit."]
  :heard(:scrape)     => ["You got to the end. That’s nine tenths of opera.", "We call that a “brave” performance."]
  :heard(:disaster)   => ["Oh, my poor lamb. I once fell into a tuba.", "Never read the notices, darling."]
  :hurt(:liberty)     => ["Well, things are for using. Thank you for telling me.", "One might have asked. But one is forgiven."]
  :hurt(:trespass)    => ["Oh. That one was rather special. I do wish that you had asked."]
  :hurt(:defiance)    => ["I said NO. I have a very carrying voice, and I said no."]
  :unsuspecting       => ["How restful for you.", "Nothing at all? What a quiet family."]
  :may_i_borrow(noun) => ["I have my eye on your {noun}. May I?", "Would you lend an old woman your {noun}?", "It must be your {noun}. Say yes."]
  :may_i_use_up(noun) => ["Your {noun} would do, but would not survive. May I?", "May I sacrifice your {noun}? It would be a noble death."]
  :may_i_give(noun)   => ["Might I give away your {noun}? Forever, I’m afraid.", "Your {noun} would be perfect. You would never meet again. May I?"]
  :good_idea(noun)    => ["The {noun}! Every bit as good. I was about to think of it myself.", "The {noun}? A change of cast, and no worse. I do like to be directed."]
  :no_use(noun, need) => ["The {noun}? Darling, that is no use {purpose(need)}, and I have worked with tenors.", "Sweet of you, but even I cannot act with the {noun}. No use {purpose(need)} at all."]
  :you_forbade(noun)  => ["But you have forbidden me the {noun}, darling, and I am being so good about it."]
  :second_best(noun)  => ["The {noun}? Not as good as what I asked for, darling. One doesn’t send on the understudy while the star can stand.", "I have auditioned the {noun}. Promising, but not as good as what I asked for."]
  :curious            => ["And there’s a story there. I can smell it.", "Do tell me its history. I can’t perform without motivation.", "Where DID you get such a thing?"]
  :touched            => ["Oh, that’s lovely. I shall use it in Act Two.", "Now I know how to play it.", "I am dabbing my eyes. With something of yours, I’m afraid."]
  :nothing_left       => ["There is nothing here that I may use. I shall go on with bare talent."]
  :mended(noun)       => ["I could not sleep, so I have been doctoring your {noun}. I was a wardrobe girl once. Tell no one."]
  :good_luck          => ["Your turn, darling. Chin up, shoulders down, and keep any stains upstage."]
  :you_marked(noun)   => ["My {noun} has been in the wars, and I don’t recall enlisting it.", "Hold my {noun} to the light, darling. No, do look. I shall have to, for years."]
  :you_used_up(noun)  => ["My {noun}, consumed! And without so much as a nod from me."]
  :you_gave(noun)     => ["You gave away my {noun}. How generous I have been, and quite without meaning to.", "And some stranger has my {noun}. I hope that they know what it has seen."]
  :heartbroken        => ["The tiara. My mother scrubbed that opera house for thirty years, on her knees, and it was only paste. No, I am not going to make a scene. That is how you may know."]
  :appeased(noun)     => ["Your {noun}? For me? Oh, you wicked child, I had a whole aria prepared. We shall never speak of it again."]
  :consoled(noun)     => ["Your {noun}. That is handsome of you, and I accept. I shall go on suffering, darling, but more quietly."]
  :keepsake(noun)     => ["Your present, the {noun}, now travels with me, and is introduced to people."]
  :still_sore(noun)   => ["The matter of my {noun} is not forgotten. I never forget. It is how I learn the parts."]
}

table dev(line: Line) -> List<Text> {
  :hello              => ["hi!! sorry!! you don’t know me but i think i’ve stolen your suitcase. i’m Dev"]
  :predicament        => ["it’s for work. ok so the buses are on strike till sunday, and this is the week i meet my girlfriend’s whole family and propose. so that’s fine. use anything. nearly anything"]
  :any_rules          => ["is there anything of yours i shouldn’t touch? just say and i won’t even breathe on it"]
  :noted(noun)        => ["not the {noun}. got it. writing it on my hand", "{noun}: off limits. totally fair", "understood, no {noun}. sorry for even having eyes"]
  :relieved(noun)     => ["wait really? the {noun}?? you’re a saint"]
  :yes                => ["yes of course!!", "go for it", "please do, honestly"]
  :yes_though_dear    => ["oof. ok. yes. because it’s you", "deep breath. yes. i trust you"]
  :not_yet            => ["ahh sorry, not that one. maybe when i know you better? sorry. sorry", "i really want to say yes but my stomach says no. ask me another day?"]
  :not_ever           => ["i say yes to literally everything so this feels weird but: no"]
  :heard(:triumph)    => ["YES. ta-da!!", "you’re better with my stuff than i am", "i’m so proud and i don’t even know what you look like"]
  :heard(:scrape)     => ["nobody cried? that’s a good show", "i’d call that a win. i have low standards but still"]
  :heard(:disaster)   => ["oh no. been there. been there in a rabbit suit", "tough crowd. it’s not you"]
  :hurt(:liberty)     => ["oh! ok! that’s fine, thanks for saying", "ha, it’s had worse. glad you told me"]
  :hurt(:trespass)    => ["oh. that one kind of mattered. it’s ok. i just wish you’d asked"]
  :hurt(:defiance)    => ["i did say no though. it took me four drafts"]
  :unsuspecting       => ["oh nice, glad one of us is having a calm one", "great!! love a quiet day"]
  :may_i_borrow(noun) => ["could i maybe borrow your {noun}? no is fine", "so your {noun} would really help. can i?", "permission to use your {noun}? i’ll be so careful"]
  :may_i_use_up(noun) => ["your {noun} would work but there’d be nothing left after. can i?", "awful question: can i completely use up your {noun}?"]
  :may_i_give(noun)   => ["can i give away your {noun}? like, permanently. i know", "would you hate me if your {noun} became a present? for keeps?"]
  :good_idea(noun)    => ["ooh, the {noun}! that’s just as good. why didn’t i see that", "the {noun}, yes!! works just as well. switching"]
  :no_use(noun, need) => ["love the energy but the {noun} would be no use {purpose(need)}. sorry!!", "i tried the {noun} in the mirror. no use {purpose(need)}. and i can do a lot with very little"]
  :you_forbade(noun)  => ["is this a test? you said not the {noun}. it’s still on my hand"]
  :second_best(noun)  => ["the {noun} would be ok but not as good as what i asked for, and i really need this to go well. sorry", "thought hard about the {noun}. not as good as what i asked for. please don’t hate me"]
  :curious            => ["also what’s the story there", "also i have to know where it came from", "is there a backstory? i’m better with a backstory"]
  :touched            => ["oh that’s so nice. ok now i have to do it justice", "i’m going to think about that all day", "stop, i’m already emotional this week"]
  :nothing_left       => ["ok there’s nothing i can use. that’s fine!! i’ll use my personality"]
  :mended(noun)       => ["couldn’t sleep so i tried to fix your {noun}. it’s better? it’s different"]
  :good_luck          => ["good luck today!! weird not having your stuff. i keep reaching for it"]
  :you_marked(noun)   => ["oh. my {noun}. it didn’t use to look like that, and i never said ok. i’m going to keep noticing it, sorry", "i’m trying not to look at my {noun} and it’s going badly"]
  :you_used_up(noun)  => ["so there’s just none of my {noun} left? i never said yes to that. i’d have liked to say bye", "you used up my {noun}. like, all of it. that one mattered"]
  :you_gave(noun)     => ["you gave away my {noun}. i make things disappear for a living and even i bring them back", "so somebody else has my {noun} now. i never said they could. i hope they’re nice"]
  :heartbroken        => ["that was my grandmother’s ring. she wore it for 51 years and then she put it in my hand and said don’t lose it. i’ve checked all 31 pockets. i know it’s not there. i’m going to check again"]
  :appeased(noun)     => ["wait, your {noun}? to keep?? ok that’s it, we’re even on that one. poof. gone. best trick i’ve seen all week"]
  :consoled(noun)     => ["your {noun}? oh. that’s really kind. it doesn’t totally fix it, sorry, but it helps. it does help"]
  :keepsake(noun)     => ["thanks again for the present. your {noun} got a whole shelf"]
  :still_sore(noun)   => ["i’m still not over what happened to my {noun}, if i’m honest. working on it"]
}

table bea(line: Line) -> List<Text> {
  :hello              => ["Have your suitcase. Infer that you have mine. Dr. B. Okafor, moths."]
  :predicament        => ["Correct. No boat between our islands until Sunday. I have seven nights to find a moth that was declared extinct in 1961. Propose we use each other’s equipment."]
  :any_rules          => ["State any exclusions. They will be observed."]
  :noted(noun)        => ["Excluded: {noun}.", "No {noun}. Noted.", "Have put the {noun} under a glass."]
  :relieved(noun)     => ["Ban on {noun} lifted. Appreciated."]
  :yes                => ["Yes.", "Proceed.", "Granted. Report results."]
  :yes_though_dear    => ["Yes. Surprised to find that I mean it.", "Would refuse anyone else. Yes."]
  :not_yet            => ["No. Insufficient data on you.", "Not at present. May revise."]
  :not_ever           => ["No. This finding is final."]
  :heard(:triumph)    => ["Good. Had not thought of that use.", "Excellent. Said so aloud. Startled a sheep.", "A significant result."]
  :heard(:scrape)     => ["Adequate. Most of science is.", "You survived. Many larvae do not."]
  :heard(:disaster)   => ["A negative result is still a result.", "Am told the phrase is “there, there.”"]
  :hurt(:liberty)     => ["Equipment gets used. Thank you for the accurate report.", "Noted. No offense taken. Checked twice."]
  :hurt(:trespass)    => ["That one was not equipment. You were not to know. You could have asked."]
  :hurt(:defiance)    => ["I said no. Have reread it. It was not ambiguous."]
  :unsuspecting       => ["Noted.", "An uneventful day. Statistically overdue."]
  :may_i_borrow(noun) => ["Best candidate: your {noun}. Permission?", "Request loan of {noun}.", "Have tested everything. The {noun} scored highest. May I?"]
  :may_i_use_up(noun) => ["Your {noun} would serve. The method is destructive. Permission?", "Request {noun}. There would be no remains."]
  :may_i_give(noun)   => ["Propose to give away your {noun}. Irreversible. Permission?", "Your {noun} would be a suitable offering. Would not be returned. May I?"]
  :good_idea(noun)    => ["Tested the {noun}. Equally good. Revising request.", "The {noun}: no significant difference. Will defer to you."]
  :no_use(noun, need) => ["Tested the {noun}. No use {purpose(need)}.", "The {noun}: no use {purpose(need)}. Ran it twice, to be polite."]
  :you_forbade(noun)  => ["You excluded the {noun}. Exclusion stands until you lift it."]
  :second_best(noun)  => ["Tested the {noun}. Not as good as what I asked for. Request stands.", "The {noun}: some effect, but not as good as what I asked for. Cannot ignore the data."]
  :curious            => ["Provenance?", "Also: why do you own this?", "Background would be useful."]
  :touched            => ["Have written that down. Not for any reason.", "That alters the specimen considerably.", "Thank you. Will handle accordingly."]
  :nothing_left       => ["No usable equipment. Will serve as the control group."]
  :mended(noun)       => ["Slow hour. Repaired your {noun}. Same technique as for wings."]
  :good_luck          => ["Your first night. Will be able to see the light from here. Will be checking."]
  :you_marked(noun)   => ["Observe damage to the {noun}. Did not authorize it. Find that I mind.", "The {noun} is not as I left it. Have looked three times. Same result."]
  :you_used_up(noun)  => ["The {noun} was destroyed without consent. There are committees for that."]
  :you_gave(noun)     => ["The {noun} has been given away. Was not yours to give. Keep looking at the gap.", "One {noun}, released into the wild without permission. Do not expect a recapture."]
  :heartbroken        => ["Miss Tulloch’s notebook. Page 90 was the only proof that she saw what she saw. Told her I would keep it safe. There is no copy. Need a moment. It is the wind."]
  :appeased(noun)     => ["Your {noun}. Unexpected. Have searched for the grievance and cannot find it. Declaring it extinct."]
  :consoled(noun)     => ["Will accept your {noun}, with thanks. Grievance is reduced. Small population persists."]
  :keepsake(noun)     => ["Have labeled your present, the {noun}. Drawer 1, where I can see."]
  :still_sore(noun)   => ["For the record, still mind about the {noun}. Effect shows no sign of decay."]
}
