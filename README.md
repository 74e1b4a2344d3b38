# The Other Person's Suitcase

Pack twelve things, lose the bag, and spend a week trading messages with the stranger who has it. It's a short comic game in one web page of HTML and SVG, written in Stet. Stet's pages are experimental, and this one has only been tried in Chromium.

    stet run --watch                  # serves it at http://127.0.0.1:8080 (needs Node 22.15 or later)
    stet prove --thorough             # proves the claims
    stet test --thorough --scripts    # runs the tests, some of them in Chromium

## How to play

Choose one of three flights, each with its own week and its own stranger, and pack. Then, each day:

1. **You face an occasion** that calls for warmth, dignity, a gift or a length of string. Pick something from their suitcase to try it on. You have two questions a day, to ask for an item's story or for permission. If you take a liberty, you can own up or keep quiet.
2. **They face one too,** and ask for the best thing in yours. Say yes, tell them its story, or forbid it and hear their next idea.

After Sunday the suitcases are exchanged, with a tag on everything that was used. Then you face your big day with whatever came back, so it's wise to keep something safe. "How it works", at the top of the page, gives the numbers. The game is saved in the browser after every move.

## The rules that it keeps

These are proved for any move in any game, in `site/src/rules/`:

- **Every item is accounted for.** Each suitcase always lists the same twelve different items, and each is packed, worn, used up or given away. What's used up or given away stays so.
- **The stranger takes the best available item.** Nothing that you allow rates higher for their need, and they take it only when you say yes. They go empty-handed only when nothing that you allow is of any use.
- **The stranger never uses what you've forbidden,** or even mends it. You can forbid anything that they still have, and only you can lift the ban.
- **Damage carries into every later scene.** An item that comes back from an occasion takes that occasion's mishap. A mark is never removed or changed, except to be mended. A marked item always rates lower for dignity and as a gift than when it was packed, and lower for everything while it has an open tear, unless that rating was already 0. Each scene is judged on the item's rating at that moment.

An item's status and marks are read off the list of occasions that it went to, so a stain, a repair or a loss can't be recorded without its occasion.

This is proved for any item at any occasion where it could be used, in `site/src/story/forecast.stet`:

- **A forecast never ends in "unharmed" if the outing would change one of the item's ratings.** Where an item would come back with no mark, one that's still packed is said to come back "worn, which takes one off dignity and gifts", and loses just that, down to 0. One that's already worn is said to come back unharmed. The other forecasts, and that the page shows the right item's, are only tested.

These are only tested:

- The exact numbers: ratings, what each mark costs, which uses destroy an item, how a tie is broken, goodwill and permission.
- That a week can always be finished, and that each trip can be won outright without taking a liberty.
- All that the page shows, including the words of each tag and message, and that damage is drawn.
- Who is in each picture, and how tall. All 45 occasions are read back against a cast list in `art/company.tests`. That a figure looks like an old man or a bride was checked by eye.
- Where the string goes. `art/tether.tests` measures all ten occasions that call for it, with every item that could be used.
- That nobody is cropped out of the stage, at six widths of window.
- Saving. Only the ticket, the packing list and the moves are saved, and the game is replayed from them through the proved rules.

## The pictures

- Whoever is drawn fits the words of the occasion. Adults stand about as tall as the traveler, and the only children are the flower girl, the winner of the school race and the boy with the boat.
- Inês and your sister each have a look of their own. Minor parts share a figure that fits them all.
- An occasion that calls for string shows the thing that needs tying, before and after. A triumph or a scrape ties the string to it, a disaster leaves it trailing, and with empty hands there is none. It never runs to a person's neck. In "The question" it's a small loop at Inês's hand.
- An occasion has the same people and things in it on the stage, on the phone and in the album, and no window crops one out.

## Where the brief was silent

- The big day comes after the exchange, and is what gives you a reason to forbid anything. The stranger's seven days are spent with your things alone.
- You can use their things without leave, or against it, and pay in goodwill. They can't do the same to you.
- "Worn" covers anything that has been used and has come back, even a phone charger.
- In a tie, the stranger takes an item that will survive, and then the one that was packed first.
- They mend one mark on Wednesday night and one on Saturday night, if there's any that they may touch.
- A change to the rules' numbers changes how a saved week replays, and a saved move that's no longer allowed is skipped.

## The code

| In `site/src/` | |
|-|-|
| `rules/` | The game and its claims, with no vars or views. Start at `game.stet` |
| `story/` | The three trips, the strangers' voices, and the code that puts events into words |
| `art/` | The SVG drawings |
| `screens/` | The views, each with its own style sheet, and the page tests |
| `journey.stet`, `session.stet` | What's saved, and the page's state |

The page uses Stet's look, icons, tabs, dialogs and toasts. It leaves out extra/data_table, since the final account is a set of illustrated tags with nothing to sort or filter. It leaves out extra/sortable, since packing is one tap for each item, and tooltips, since the luggage tag has to show the same facts on a touch screen.
