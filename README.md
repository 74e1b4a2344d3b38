# The Other Person's Suitcase

Pack twelve things, lose the bag, and spend a week trading messages with the stranger who has it. It's a short comic game in one web page of HTML and SVG, written in Stet. Stet's pages are experimental, and this one has only been tried in Chromium.

    stet run --watch                  # serves it at http://127.0.0.1:8080 (needs Node 22.15 or later)
    stet prove --thorough             # proves the claims
    stet test --thorough --scripts    # runs the tests, some of them in Chromium

## How to play

Choose one of three flights, each with its own week and its own stranger, and pack. Then, each day:

1. **You face an occasion** that calls for warmth, dignity, a gift or a length of string. Pick something from their suitcase to try it on. You have two questions a day, to ask for an item's story or for permission. If you take a liberty, you can own up or keep quiet.
2. **They face one too,** and ask for the best thing in yours. Say yes, tell them its story, suggest something else, or forbid it and hear their next idea.

After Sunday the suitcases are exchanged, with a tag on everything that was used or had its story told. The stranger raises any grievances, and you may make amends with a present. Then you face your big day with whatever came back, so it's wise to keep something safe. "How it works", at the top of the page, gives the numbers and your week's plan. The game is saved in the browser after every move.

## Suggesting something else

While the stranger is waiting for your answer, pick another thing in your suitcase and press "Suggest this instead" on its tag. The button isn't on a thing that's gone, or on the one that they're asking for.

- **They take it up if it's as good as what they asked for,** which means that it has the same rating for today's need, and you haven't forbidden it. It then becomes their request. You can tell its story, and you still have to say yes.
- **Otherwise they say why not,** and their request stays as it was. The thing is no use for their need, or you've forbidden it, or it rates lower. They always ask for the best that you allow, so to lend something worse you still have to forbid what's better.
- **A suggestion is free, and you may make several.** It costs no question and no goodwill. By itself it lends nothing, and changes no rating or ban.
- **A no to a thing that you suggested forbids it as usual,** and they choose afresh. They also choose afresh if you allow something better. Neither that suggestion nor an earlier one comes back unless you make it again.
- **A suggestion is for that day alone.** They may ask for the thing that was passed over on a later day.
- **Suggestions are saved like any move.** An older save opens where it was, and a week with no suggestions has the requests and results that it always had.

## Grievances and amends

At the exchange, each of the stranger's dear or priceless things may carry one grievance:

| Through a use that had no yes that day | Dear | Priceless |
|-|-|-|
| It has an open mark, or several | 1 | 2 |
| It was used up or given away | 3 | 6 |

- **A thing that's gone is judged only on the use that took it.** Mended marks and ordinary things carry none. Owning up doesn't remove a grievance, which comes on top of what a liberty costs.
- **Once you've asked a thing's story, its tag warns you.** It shows any grievance that it carries, and any that today's use would leave. Until then it shows neither.
- **For each grievance you may give one thing of yours, or nothing,** and only at the exchange. It can be anything that came back with a gift rating above 0, even if you had forbidden it.
- **A present is worth its gift rating as it now is, plus one if it's dear to you.** That comes off its grievance, down to 0, and any surplus is lost.
- **You see what a present would do before you give it:** its worth, the goodwill that would result, and the best rating that you'd have left for your big day. Backing out changes nothing, and a present is final.
- **A present stays among your twelve, as given away.** You can't use or mend it on the big day. Its tag says who got it and for what, and so does the tag of the thing that it made up for.
- **Goodwill at the exchange is Sunday night's, plus your repairs, less your secrets, less what's left of every grievance.** Only that total is kept within 0 to 10, so a present may not show in it. It's worked out again after each present, and the faces, parting words and postcard follow it.
- **The postcard names the last present, and the largest grievance that's left.** In a tie, that's the one that comes first in their suitcase. "Copy the story" lists each grievance, and any present for it.
- **The postcard's P.S. names the last thing that brought them a triumph and didn't become a present.** It's left off if there's none.
- **An older save opens where it was,** and is judged by these rules, with no presents.

## House rules

- **Whenever you can say yes, the phone names what a yes would hand over,** just above "Yes, take it". It says if that thing won't come back.
- **A no stands until a yes lifts it.** A no to a loan covers every use of that item. A no to parting with it, by giving it away or using it up, covers only parting with it.
  - While a no covers today's use, the tag says so and offers "Use it anyway". That costs 2 goodwill if you own up, or 4 if you're found out.
  - You may ask again on a later day, for one question, and goodwill decides. A yes to a loan lifts the no for loans only, and a yes to parting lifts it altogether. A yes gives leave for that day alone.
- **You choose which mark to mend,** in the week and on the big day. Each choice is named by its mark and its day. While you're choosing something for an occasion, it also shows the rating that it would give for that need. The stranger takes an item's oldest open mark, and so does a repair in a save from before there was a choice.
- **Every story that was told gets a tag,** at the exchange and the ending, in either suitcase. If its item never went out and wasn't a present, it still counts as packed, and isn't also listed under "Never unpacked".
- **A double click or tap does just what one does,** wherever on a button it lands, and in packing too. Two taps on one button count as a double if they're within half a second. A separate press afterward still changes your mind.
- **Packing by keyboard, each thing comes into view as it takes the focus,** clear of the suitcase, whether you go forward or back.
- **"Lose another suitcase" asks first,** and says that the album and stories will go. Declining changes nothing. A yes offers the next flight, unless another tab has moved on.
- **If a saved week can't be read or played, the packing screen says so,** until your next press saves something in its place. A first visit or a sound save gets no notice.
- **If the game can't be saved, a warning says so in a strip along the top,** and you can play on with it up. Its button reads "Dismiss", as do those of the other notices.
- **Bea gives the whisky to the boy's father, and any other gift to the boy.** Her request, the stage, the phone, the tag and the album all say so, and the father is drawn in the boy's place. The rating, verdict and goodwill are the same either way.
- **"The first watch" and "The power cut" are drawn at the lighthouse by night,** and the power cut in sleet. Other occasions may share backdrops.

## The rules that it keeps

### Proved

For any move in any game, in `site/src/rules/`. The claims are on `Game.play` and what it calls.

- **Every item is accounted for.** Each suitcase always lists the same twelve different items, and each is packed, worn, used up or given away. What's used up or given away stays so. Nothing goes to an occasion unless you choose it or lend it, and that's the only way to lose a thing of yours, apart from a present. That the stranger's things can't be lost in any other way is only tested.
- **The stranger takes the best available item.** Nothing that you allow rates higher for their need, and they take it only when you say yes. In a tie they take the one that you suggested, or else one that will survive, and then the one that was packed first. They go empty-handed only when nothing that you allow is of any use.
- **A suggestion by itself never lends anything, and never changes goodwill, a rating or a ban.** Nor does it cost a question. You can make one while they wait, for anything that isn't gone and isn't already their request.
- **They take up a suggestion just when it's allowed, and rates the same as their request.** Otherwise their request stays as it was, and the reason that's picked for turning it down is true.
- **Only you can make a suggestion, and it never lasts into the next day.** It stands until you say yes, forbid it, allow something better or have another taken up.
- **The stranger never uses what you've forbidden,** or even mends it. You can forbid or allow anything that they still have, and only you can set or lift a ban. They never text to ask for something that's forbidden.
- **Damage carries into every later scene.** An item that comes back from an occasion takes that occasion's mishap. A mark is never removed or changed, except to be mended. A marked item always rates lower for dignity and as a gift than when it was packed, and lower for everything while it has an open tear, unless that rating was already 0. Each scene is judged on the item's rating at that moment.
- **Nothing is mended for free.** While your kit lasts, you can choose any open mark on their things in the week, or on yours on the big day. That mark alone is mended, and it takes one of the kit's two repairs. The stranger mends one mark of yours on Wednesday night and one on Saturday night, if there's any that they may touch. There are no other repairs, and each bears its day.
- **Going against a no is charged the same, however old the no is.** It's 2 if you own up or 4 if you're found out, and no other use is charged that. Taking the charge off goodwill is only tested.
- **Ratings and verdicts have the numbers in "How it works".** A story adds one to whatever the item can do at all, and only once you ask for it or tell it. An outing never raises a rating.
- **A scene shows what happened.** It's that traveler's own occasion for that day. It has the item that was used, or with empty hands it has no item and is a disaster. No scene is rewritten later, and each photo that the stranger sends is of the scene that they've just had.
- **The big day touches only what you choose** to use or to mend, and nothing of the stranger's.
- **A use that had a yes never causes a grievance.** A yes lasts until the next morning. A grievance only grows when you use that thing without a yes, and has the number in the table above.
- **Goodwill at the exchange is Sunday night's, plus your repairs, less your secrets and what's left of every grievance,** kept within 0 to 10. That holds after every present, and to the ending. Sunday night's goodwill, which secrets you have and what each costs are only tested.
- **Amends never leave you with more goodwill than you'd have had without the grievances, and a present never lowers it.**
- **Nothing of yours becomes a present unless you choose it, and nothing is given twice.** At the exchange, and only there, you can give anything with a gift rating above 0 for any grievance that has had no present. It's worth that rating, plus one if it's dear, and both things record it. It's never used or mended afterward.
- **The grievance that's picked for the postcard is the largest that's left,** and the first in their suitcase in a tie. One is picked whenever any is left.
- **A week can always be finished.** The turns come in order, and until the ending there's always a move that leads to the next.

An item's marks are read off the list of occasions that it went to, so a stain or a repair can't be recorded without its occasion. A loss always records its occasion, or what it was a present for.

For any save that can be read, however it was damaged, in `site/src/journey.stet` and `site/src/story/trips.stet`:

- **A full suitcase always checks in.** The packing list has up to twelve different things of your own. At twelve, checking in starts the trip with just those, and with no moves, bans, stories or damage.
- **A save counts as damaged just when it has neither a week that can be started nor a packing list that can all be kept.** No press turns a sound save into a damaged one. A saved move that isn't allowed doesn't count as damage, and is skipped with no notice.
- **A trip that's under way changes only by a move,** unless you throw it away for a new one. A move is added to the save just when the game allows it, and the game is those moves, replayed in order. Your suitcase lists what you packed, and has no ban that isn't among your moves.

For the words, in `site/src/story/`:

- **A forecast never ends in "unharmed" if the outing would change one of the item's ratings.** It warns of an item that would be used up or given away. Where there'd be no new mark, a worn item is called unharmed, and a packed one "worn, which takes one off dignity and gifts", which is all that it loses.
- **A forecast gives the right verdict.** It starts with the item's rating, the occasion's number and the verdict that the outing would get.
- **The words that go with "Yes, take it" name the very thing that a yes hands over.** They say that it won't come back just when it won't, and a yes loses you nothing else. That they're shown with the button, and in sight, is only tested.
- **The thing that's picked for the P.S. is the last that brought them a triumph and didn't become a present.** One is picked whenever there is such a thing.
- **A tag has as many entries as its item has outings, marks, repairs and amends.** It names each occasion that the item went to, and tells the story of each mark. No outing or repair is left without words. That an entry gives the right person, day and verdict is only tested.

For the page itself, in `site/src/app.stet`, which rests on Stet's experimental model of pages:

- **A week, finished or not, is only thrown away after a yes in a dialog,** whichever button does it. A save that can't be read or played doesn't count as a week. That the week on the screen is the one that's saved is checked at every save.

### Where the proofs stop

- They end before the screen. What the page draws and which move a button sends are only tested. So are the words of the phone's messages, the postcard and the notices.
- They take the tables as given: each item's merits, which uses destroy it, and each occasion's need, number and mishap.
- They say little about the phone. They don't say that a request, a photo or an answer to a suggestion is ever sent, that a text asks for the same thing that a yes would lend, or that it gives the reason that was picked.
- They don't cover writing the save as JSON, or the browser's storage. Only `session.save` and `drafts.keep` can write there, and what they write is tested. The replay and its claim share `after_move`, which just calls `play`.
- They say nothing of a call that panics. Indexes and sums that aren't proved safe are checked at run time, and so is that an item has words for the use that it's put to.

### Only tested

- Goodwill during the week, whether the stranger says yes, secrets, the two questions a day, just which moves are allowed, and what goes in the log. `rules/model.tests` plays whole trips at random, and compares all of those with a plain model after every move. The model has grievances, presents and suggestions too.
- That a week with no suggestions has the results that it had before they were added.
- That the stage, the forecast and your replies follow a suggestion, and what the stranger says to one. `screens/suggestions.tests` reads those back. It also suggests by keyboard, by double click, in two tabs and in an older save, and at three widths of window.
- That your replies show what a yes would hand over. `screens/replies.tests` draws a trip, a day and a run of suggestions, bans and stories, and compares what's named with what goes. It also has the words in sight with the yes, in five windows.
- The rating that's shown for a repair, and that the stranger and an old save mend the oldest mark.
- A tag's warnings of a grievance, what you're shown before a present, and that backing out changes nothing. `screens/grievances.tests` and `screens/presents.tests` read those back. The second also makes amends by keyboard, by double click and in two tabs, and at three widths of window.
- Which uses destroy an item, and that each trip can be won outright without taking a liberty.
- All that the page shows, including the words of each tag and message, which items get a tag, and the rest of each forecast.
- Who is in each picture, and how tall. All 45 occasions are read back against a cast list in `art/company.tests`. That a figure looks like an old man or a bride was checked by eye.
- That no drink is given to a child. `story/grown_ups.tests` gives the whisky and the rum treacle wherever they could be given, and reads back the words and pictures of Bea's Saturday.
- Where the string goes. `art/tether.tests` measures all ten occasions that call for it, with every item that could be used.
- That nobody is cropped out of the stage, at six widths of window, and that a photo fits the phone's thread, at seven.
- That every SVG path is well formed. `art/paths.tests` checks each one in the source, and again as it's drawn at the carousel and at each trip's ending. It doesn't check that a shape is the right one.
- That every SVG transform is well formed. `art/transforms.tests` checks each one in the source, and again as it's drawn on each trip's first night, exchange and ending. No other attribute is checked.
- That damage is drawn on the item that has it. `art/things.tests` measures the marks on the waders, the cape, the top hat, the overcoat and the suit.
- That a week reads back from its JSON as it was, and that two tabs play the same week.
- That the stage never shows the stranger about to use what you've forbidden, that an unsent story is kept, and that every hover title is also printed in "How it works".
- That a double click or tap makes no move that one wouldn't. `screens/double_clicks.tests` presses the top, middle and bottom of the buttons of every kind of turn, and packing's off center, in a phone's window and a laptop's.
- That the focus can be seen while you pack. `screens/packing.tests` tabs through every thing and back, in nine windows.
- That the warning about saving keeps you from no button, in `screens/notices.tests`. A page test can't see colors, so `test/legible_buttons.py` checks that "Dismiss" and the other buttons of packing and the first day can be read. It needs Python 3.10 or later.
- That a press only changes the journey that its tab shows. `screens/other_tabs.tests` presses the buttons of every kind of turn in a tab that's out of date.

## The pictures

- Whoever is drawn fits the words of the occasion. Adults stand about as tall as the traveler, and the only children are the flower girl, the winner of the school race and the boy with the boat. Bea's committee is on her laptop.
- Inês and your sister each have a look of their own. Minor parts share a figure that fits them all.
- An occasion that calls for string shows the thing that needs tying, before and after. A triumph or a scrape ties the string to it, a disaster leaves it trailing, and with empty hands there is none. It never runs to a person's neck. In "The question" it's a small loop at Inês's hand.
- On the first night the stranger holds up the first thing that you packed and haven't forbidden.
- At the exchange the stranger holds the latest present, with its marks.
- An occasion has the same people and things in it on the stage, on the phone and in the album, and no window crops one out.
- At any width, a whole photo fits in the phone's thread. It shrinks if the replies leave less room, as while you write a story.

## Where the brief was silent

- The big day comes after the exchange, and is what gives you a reason to forbid anything. The stranger's seven days are spent with your things alone.
- You can use their things without leave, or against it, and pay in goodwill. They can't do the same to you.
- "Worn" covers anything that has been used and has come back, even a phone charger.
- In a tie, the stranger takes the item that you suggested, even if it won't survive. With no suggestion they take one that will survive, and then the one that was packed first.
- A suggestion that rates lower than their request is turned down, even if it would do for a triumph, since the brief has them pick the best available item. A story that you've told counts toward either rating.
- A thing that's both forbidden and no use is turned down as no use, since allowing it wouldn't help.
- You can still make a suggestion when they have nothing to ask for, and hear why it won't do.
- They mend one mark on Wednesday night and one on Saturday night, if there's any that they may touch.
- A repair earns its goodwill even if the item is later used up or given away.
- After a suggestion the focus moves to your replies, and the phone comes into view.
- The best rating left for your big day counts what you had forbidden, and doesn't count a repair that you might still make.
- A tag only warns of today's use if that use would itself be a cause of a grievance. It then gives the thing's whole grievance, and not the increase.
- The exchange shows the stranger's answer to the latest present. An earlier one's result stays with its grievance, and on the tags.
- A change to the rules changes how a saved week replays, so a no lasts in an older save too, and a saved move that's no longer allowed is skipped.
- If another tab has moved on, a press in a tab that missed it doesn't count, and nor does a yes to "Start over?" or "Lose another suitcase?" that was asked before then. The tab says so, and catches up.
- A story that you've begun to write is kept with its item, even into another trip, until you send it or press "Never mind". A thing has one draft for all tabs, so sending its story from one tab drops its draft in every tab, even if another had different words.
- If a save can't be played, you're back at packing, with what can be kept of its list. An item's second mention, a stranger's item and anything past twelve are left out, and its moves are dropped.
- If a save can't be read at all, as when it has an item or a move that the page doesn't know, you're back at packing with an empty suitcase. Its text is kept in the browser under "suitcase.unread".

## The code

| In `site/src/` | |
|-|-|
| `rules/` | The game and its claims, with no vars or views. Start at `game.stet` |
| `story/` | The three trips, the strangers' voices, and the code that puts events into words |
| `art/` | The SVG drawings |
| `screens/` | The views, each with its own style sheet, and the page tests |
| `journey.stet`, `session.stet` | What's saved, and the page's state |
| `drafts.stet` | The stories that haven't been sent |

The page uses Stet's look, icons, tabs, dialogs, notices and toasts. It leaves out extra/data_table, since the final account is a set of illustrated tags with nothing to sort or filter. It leaves out extra/sortable, since packing is one tap for each item, and tooltips, since the luggage tag and "How it works" have to show the same facts on a touch screen.
