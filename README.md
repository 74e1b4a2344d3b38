# The Other Person's Suitcase

You pack twelve things, lose the bag, and spend a week trading messages with the stranger who has it. Each of you must get through that week with only the other's things. It's a short comic game in one web page of HTML and SVG, written in Stet. Stet's pages are experimental, and this one has only been tried in Chromium.

## Running it

    stet run --watch                  # serves it at http://127.0.0.1:8080
    stet prove --thorough             # proves the claims
    stet test --thorough --scripts    # runs the tests

Serving the page needs Node 22.15 or later. Many of the tests need Chromium, and the scripts in `test/` also need Python 3.10 or later.

## How to play

You choose one of three flights, each with its own week and its own stranger. Every day you face an occasion with something from their suitcase, and then they ask for something of yours to face their own. After Sunday you exchange suitcases, and meet your big day with whatever came back, so it's wise to keep something safe. "How it works", at the top of the page, gives the main rules and your week's plan.

A first day can go like this:

1. Choose Skarvøy. Pack the overcoat, suit, jumper, scarf, tie, watch, whisky, bear, kite, floss, novel and ukulele, in that order.
2. Press "Check it in", "Take the last suitcase" and "Start the week". The suitcase is Ottoline's, and Monday's ferry calls for warmth 4.
3. Pick her kaftan. Its tag says "3 against 4: enough to scrape by." Press "Ask its story", and that becomes "4 against 4: a triumph."
4. Press "Ask to use it". She says yes, so press "Use it". You triumph, but the kaftan gets a tear.
5. Press "Tell Ottoline how it went". She needs dignity, and wants your good suit. You'll need that for the wedding, so press "No, not that".
6. She asks for your watch instead. Press "Yes, take it". She triumphs with something that's dear to you, so her goodwill rises from 4 to 6.
7. Press "Say goodnight", and it's Tuesday.

## The rules

### Things and occasions

- Each suitcase always lists the same twelve different things, and each is packed, worn, used up or given away. "Worn" covers anything that has been used and has come back, even a phone charger. What's used up or given away is gone for good.
- An occasion calls for warmth, dignity, a gift or a length of string, and has a number. A thing whose rating matches or beats it brings a triumph, and one that comes within two scrapes by. Anything less is a disaster, and so are empty hands. A thing that rates 0 can't be used.
- A gift is always given away. Supplies such as whisky and floss are used up by any other use, yarn and paper by serving as string, and paper by serving for warmth.
- A thing's story adds one to whatever it can do at all, once you've asked for it or told it.
- Before you use a thing or lend it, a forecast gives the verdict and says what would become of the thing.

### Damage and repairs

- A thing that comes back from an occasion with a mishap has a mark, which it carries into every later scene. An open tear, hole, rip or dent takes two off every rating. An open stain takes two off dignity and gifts, a mended mark takes one off those, and so does having been worn at all.
- Your sewing kit makes two repairs, on their things in the week or on yours on the big day. You choose the mark, which is named by its kind and its day. While you're choosing something for an occasion, each repair also shows the rating that it would give for that need.
- The stranger mends one mark of yours on Wednesday night and one on Saturday night, if there's any that they may touch. They take a thing's oldest open mark.

### Using their things

You have two questions a day, each to ask for a thing's story or for permission to use it. Its story also tells you whether it's ordinary, dear or priceless to them. Whether they say yes depends on their goodwill:

| The goodwill that a yes takes | Ordinary | Dear | Priceless |
|-|-|-|-|
| For a loan | 0 | 5 | 7 |
| For parting with it, by giving it away or using it up | 2 | 8 | Never |

- A yes gives leave for that day alone.
- A no stands until a yes lifts it. A no to a loan covers every use of that thing, and a no to parting covers only parting with it. While a no covers today's use, the tag says so, and its button reads "Use it anyway".
- You may ask again on a later day, for one question. A yes to a loan lifts the no for loans only, and a yes to parting lifts it altogether.

You can use their things without a yes, though they can't do the same to you. You then either own up and pay at once, or keep quiet and pay for the secret at the exchange. An ordinary thing that you didn't ask for costs nothing if it comes back with no new mark.

| The goodwill that it costs | Owning up | Keeping quiet |
|-|-|-|
| An ordinary thing, unasked, that's marked or gone | 0 | 2 |
| A dear or priceless thing, unasked | 1 | 3 |
| Anything, against a no, however old | 2 | 4 |

### Lending your things

- While they have your suitcase, you can forbid or allow anything that's still in it. They never ask for, use or mend what you've forbidden, and they have only your things to use.
- They ask for the thing that rates highest among those that you allow. In a tie they take the one that you suggested, even if it won't survive. Failing that they take one that will survive, and then the one that was packed first. They go empty-handed only when nothing that you allow is of any use.
- They take nothing until you say yes. Just above "Yes, take it", the phone names what a yes would hand over, and says if it won't come back. A no forbids the thing, and they choose afresh.
- You can tell the story only of the thing that they're asking for, in its stock words or in up to 200 characters of your own.
- Goodwill starts at 4, and stays within 0 to 10. It rises by one when they triumph, and by one when you lend something dear. It falls by one when they have a disaster.

### Suggesting something else

- While they wait for your reply, "Suggest this instead" is on the tag of each thing of yours that isn't gone and isn't their request. It's there even when they have nothing to ask for. Pressing it brings the phone into view, and moves the focus to your replies.
- They take a suggestion up if you haven't forbidden the thing, and it has the same rating as their request. It then becomes their request.
- Otherwise their request stays, and they say that the thing is no use, is forbidden or rates lower. One that's both forbidden and no use is turned down as no use, since allowing it wouldn't help.
- A lower rating is turned down even if it would do for a triumph, so to lend something worse you have to forbid what's better. A story that you've told counts toward either rating, so telling one can shut out a suggestion that would have tied.
- You may make several suggestions, and they cost no question and no goodwill. By itself a suggestion lends nothing, and changes no rating or ban.
- A suggestion lasts until you say yes or have another taken up. If you forbid the thing or allow something better, they choose afresh. No suggestion comes back unless you make it again. None is carried into another day, when they may well ask for the thing that was passed over.

### Grievances and amends

At the exchange, each of their dear or priceless things may carry one grievance, through a use that had no yes that day:

| The grievance | Dear | Priceless |
|-|-|-|
| It has an open mark, or several | 1 | 2 |
| It was used up or given away | 3 | 6 |

- A thing that's gone is judged only on the use that took it. Mended marks and ordinary things carry no grievance. Owning up doesn't remove one, so it comes on top of the other costs.
- Once you've asked a thing's story, and not before, its tag shows any grievance that it carries. If today's use would itself be a cause of one, the tag also warns of the whole grievance that it would leave.
- At the exchange, and only there, you may give one present for each grievance. It can be anything of yours that came back with a gift rating above 0, even if you had forbidden it.
- A present is worth its gift rating as it now is, plus one if it's dear to you. That comes off its grievance, down to 0, and any surplus is lost.
- Before you give it, you see its worth, the goodwill that would result, and the best rating that you'd have left for your big day. That rating counts what you had forbidden, and leaves out any repair that you might still make. Backing out changes nothing.
- A present is final. It stays among your twelve as given away, so you can't use or mend it on the big day.
- Goodwill at the exchange is Sunday night's, plus one for each of your repairs, less your secrets, less what's left of every grievance. A repair counts even if its thing is now gone. Only the total is kept within 0 to 10, so a present may not show in it. It's worked out again after each present, and the faces, parting words and postcard follow it.
- The stranger's words at the exchange answer the latest present. An earlier one's result stays beside its grievance.

### The tags and the ending

- At the exchange and the ending, a thing in either suitcase has a tag if it went out, became a present or had its story told. The rest are listed under "Never unpacked". A thing that has only a story still counts as packed.
- A tag tells of each outing, mark and repair. A present's tag says who got it and for what, and so does the tag of the thing that it made up for.
- On the big day you have only your own things, and your bans don't bind you.
- The postcard names the last present, and the largest grievance that's left. In a tie, that's the one that comes first in their suitcase.
- Its P.S. names the last thing that brought them a triumph and didn't become a present, and is left off if there's none.
- "Copy the story" copies both weeks as text, with each grievance and any present for it. It says so if the browser won't copy.

### The pictures

- Whoever is drawn fits the words of the occasion. Adults stand about as tall as the traveler, and the only children are the flower girl, the winner of the school race and the boy with the boat. Bea's committee is on her laptop. Inês and your sister each have a look of their own, and minor parts share a figure that fits them all.
- No drink goes to a child. Bea gives the whisky to the boy's father, and any other gift to the boy. Her request, the stage, the phone, the tag and the album all say so, and the father is drawn in the boy's place. The rating, verdict and goodwill are the same either way.
- "The first watch" and "The power cut" are at the lighthouse by night, and the power cut is in sleet. Other occasions may share backdrops.
- An occasion that calls for string shows what needs tying, before and after. A triumph or a scrape ties the string to it, a disaster leaves it trailing, and with empty hands there is none. It never runs to a person's neck. In "The question" it's a small loop at Inês's hand.
- On the first night the stranger holds up the first thing that you packed and haven't forbidden. At the exchange they hold the latest present, with its marks.
- An occasion has the same people and things in it on the stage, on the phone and in the album, and no window crops one out.
- At any width, a whole photo fits in the phone's thread. It shrinks if the replies leave less room, as while you write a story.

### Saving

- The game is saved in the browser after every move. A save holds the flight, the packing list and the moves, and the game is those moves, replayed.
- An older save opens where it was, and is judged by today's rules, so a no in it stands, and its grievances count, with no presents yet given. A repair from before there was a choice takes the thing's oldest open mark.
- A saved move that isn't allowed is skipped with no notice, whether the rules have changed or the save was edited.
- If a save can't be played, you're back at packing with what can be kept of its list. A thing's second mention, a stranger's thing and anything past twelve are left out, and the moves are dropped.
- If a save can't be read at all, as when it has a thing or a move that the page doesn't know, you're back at packing with an empty suitcase. Its text is kept in the browser under "suitcase.unread".
- In both cases the packing screen has a notice, until your next press saves something in its place. A first visit or a sound save gets none.
- If the game can't be saved, a warning says so in a strip along the top, and you can play on with it up. Its button reads "Dismiss", as do those of the other notices.
- "Start over" and "Lose another suitcase" ask first, and declining changes nothing. The second says that the album and stories will go, and a yes to it takes you to packing for the next flight.
- All tabs play the same week. If another tab has moved on, a press in a tab that missed it doesn't count, and nor does a yes to either of those questions that was asked before then. The tab says so, and catches up.
- A story that you've begun to write is kept with its thing, even into another trip, until you send it or press "Never mind". A thing has one draft for all tabs, so sending its story from one tab drops the draft in every tab, even if another had different words.

### Pressing and focus

- A double click or tap does just what one does, wherever on a button it lands, and in packing too. Two taps on one button count as a double if they're within half a second. A separate press afterward still changes your mind.
- When you pack by keyboard, each thing comes into view as it takes the focus, clear of the suitcase, whether you go forward or back.
- Whatever a mouse learns by hovering is also printed in "How it works".

## What's proved, and what's only tested

### Proved

These hold for any move in any game. Most are claims on `Game.play`, which `site/src/rules/game/claims.stet` groups by rule.

- **The turns come in order, and a week can always be finished.**
- **Every thing is accounted for.** Nothing goes to an occasion unless you choose it or lend it, and that's the only way to lose a thing of yours, apart from a present. The big day touches only what you choose to use or to mend.
- **The stranger keeps to your bans, and takes the best that you allow,** with ties broken as above, and only on your yes. Only you can set or lift a ban.
- **Suggestions follow their rules:** when you can make one, when it's taken up, how long it lasts, and that it costs nothing. The reason that's picked for turning one down is true.
- **Ratings and verdicts have the numbers above, and damage carries on.** A mark is never removed or changed, except to be mended, and an outing never raises a rating. Only your move has a story told.
- **A scene shows what happened,** at that traveler's own occasion for that day, judged on the thing as it then was. No scene is rewritten, and each photo that the stranger sends is of the scene that they've just had.
- **The only repairs are your two, and the stranger's on their two nights.** Each bears its day, and yours mends just the mark that you choose.
- **A yes lasts until the next morning, and a no until it's lifted.** Going against a no is charged 2 or 4, and no other use is.
- **Grievances, presents and goodwill at the exchange have the numbers above,** given Sunday night's goodwill and your secrets. A use that had a yes never causes a grievance. You can give a present just when the rules say, and never twice. It never lowers goodwill, and amends never leave you with more than you'd have had without the grievances.

These hold for any save that can be read, however it was damaged.

- **A full suitcase always checks in,** and starts the trip with just those twelve things, and with no moves, bans, stories or damage.
- **A save counts as damaged just when it has neither a week that can be started nor a packing list that can all be kept.** No press turns a sound save into a damaged one.
- **A trip that's under way changes only by a move, unless you throw it away.** A move is saved just when the game allows it. Your suitcase lists what you packed, and has no ban that isn't among your moves.
- **A week, finished or not, is only thrown away after a yes in a dialog.** This rests on Stet's experimental model of pages, and a save that can't be played doesn't count as a week. That the week on the screen is the one that's saved is checked at every save.

These hold of the words.

- **A forecast gives the right rating, number and verdict.** It warns of a thing that would be used up or given away, or would come back worn with no mark. It never ends in "unharmed" if the outing would change a rating.
- **The words for "Yes, take it" name the very thing that a yes hands over.** They say that it won't come back just when it won't, and a yes loses you nothing else.
- **The right grievance is picked for the postcard, and the right thing for its P.S.**
- **A tag has as many entries as its thing has outings, marks, repairs and amends.** It names each occasion that the thing went to, and tells the story of each mark. No outing or repair is left without words.

### Only tested

The proofs end before the screen and the browser's storage. They take the tables as given: each thing's merits, which uses destroy it, and each occasion's need, number and mishap. They say nothing of a call that panics, so indexes and sums that aren't proved safe are checked at run time, and so is that a thing has words for the use that it's put to. The replay of a save and its claim share `after_move`, which just calls `play`.

So the rest is only tested:

- Whole trips are played at random against a plain model. That checks goodwill during the week, whether the stranger says yes, the secrets and their costs, the two questions a day, just which moves are allowed, and which messages are sent. No proof says that a request, a photo or a reply to a suggestion is ever sent, that a request on the phone is for the thing that a yes would lend, or that a reply gives the reason that was picked.
- No proof says that the stranger's things are lost only by your use, that the stranger and an older save mend the oldest mark, or that each trip can be won outright with a yes for every use.
- Page tests read back what the page shows, and which move each button sends. That covers the messages, the postcard, the notices, the rest of each forecast and tag, and what you're shown before a repair or a present. They also cover saving, older saves, drafts, other tabs, double presses and the focus, and they try the layout in a handful of windows from a phone's up.
- Tests of the pictures check who is in all 45 occasions and how tall, where the string goes, that nobody is cropped, and that the marks lie on five of the things. Every SVG path and transform is checked to be well formed, but no other attribute is. That a shape is the right one, or that a figure looks like an old man or a bride, was checked by eye.
- The contrast of buttons is measured only in packing and on the first day.

## The code

| In `site/src/` | What's there |
|-|-|
| `rules/` | The game and its claims, with no vars or views. Start at `game.stet` |
| `story/` | The three trips, the strangers' voices, and the code that puts events into words |
| `art/` | The SVG drawings |
| `screens/` | The views, their style sheets and the page tests |
| `journey.stet`, `session.stet` | What's saved, and the page's state |
| `drafts.stet` | The stories that haven't been sent |

The tests share their helpers through `rules/samples.tests`, `screens/sample_weeks.tests`, `screens/traveling.tests` and `art/reading.tests`.

In the code, a *question* is what you ask about their things, and an *answer* is their yes or no. A *request* is what they ask of you, and the *offer* is what your yes would hand over. A *ban* is your no, and a *present* is what you give at the exchange.

The page uses Stet's look, icons, tabs, dialogs, notices and toasts. It leaves out extra/data_table, since the final account is a set of illustrated tags with nothing to sort or filter. It leaves out extra/sortable, since packing is one tap for each thing, and tooltips, since the luggage tag and "How it works" have to show the same facts on a touch screen.
