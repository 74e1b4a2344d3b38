# Reviews

Nothing below is still open. The three bugs are fixed, and the owner has settled the three questions as the game stands. README.md gives those rules.

## 2027-01-09, at 63bece2

One small bug, in a button. I found none in the rules, the saves or the sums.

The cases below pack the overcoat, suit, jumper, scarf, tie, watch, whisky, bear, kite, floss, novel and ukulele, in that order, and fly to Skarvøy. Until the day that's named, go empty-handed and say yes to everything.

### Bug: a double click on "Forbid it" can leave the thing allowed

- **Input.** In a window of 1280 by 720, press "Forbid something first" on the first night, and pick the good suit. Double-click the bottom quarter of "Forbid it". Start the week, go empty-handed, and tell Ottoline how it went.
- **Right answer.** The suit is forbidden, as after one click, and she asks for something else. README.md says that a double click makes no move that one click wouldn't.
- **What it did.** It saved a ban and then lifted it. The phone also sends "On second thought, you can use…" in your name, and on Monday "Ottoline wants your good suit", which you meant to keep for the wedding. Nothing is lent without a yes, and you can forbid it again.
- **Also seen** at 390, 768 and 1920 wide. It can happen in the middle of the button too: at 768 by 1024, on Wednesday, scroll just far enough to show the watch's "Forbid it", and double-click it.
- **"Allow it" does the reverse.** On a touch screen of 390 by 844, on Wednesday, with the whisky forbidden, double-tap the middle of its "Allow it". It's allowed, and then forbidden again.

### For the owner to decide

README.md gives each of these as a rule, so none counts as a bug.

1. **Should telling a story shut out a suggestion?** On Wednesday, tell the watch's story, and then suggest the whisky. Ottoline turns it down, at 5 against the watch's 6, though 4 would triumph. You can't tell the whisky's story to even things up, since she isn't asking for it. So you're back to forbidding the watch and remembering to allow it, which is what the ticket wanted to end. She turns down the kite, at 4, even with no story told.
2. **Should a save with an impossible move get the notice of damage?** In a Wednesday save, I changed Tuesday's `{"lend":0}` to `{"lend":3}`. It opened on Ottoline's Tuesday with no notice, and the moves after that were skipped. I could only bring this about by editing the save.

### What I tried

All of it was on the built page, in Chromium.

- 90 random weeks, 30 for each trip, played through the page's buttons with random packing, questions, repairs, secrets, bans, stories, 1,009 suggestions and 111 presents. The ratings, requests, verdicts, goodwill, previews of presents, tallies and P.S. all matched a model that I wrote apart from the project's.
- Double clicks and double taps on the week's buttons and items, off center too, from 360 to 1920 wide. "Suggest this instead" always made just one suggestion.
- Stories with markup, quotes, emoji, Hebrew, a line break, 200 unbroken letters, or only Unicode spaces. Each draft outlasted a reload, and the blank one wasn't sent.
- A save that's cut short, empty, `null` or has a slot out of range, and then the good save put back. Each bad one got the notice, and the good one opened where it was.
- Full storage, where the page warns and plays on, and a yes to "Start over?" after another tab had made a suggestion, where the week is kept.
- A save with 2,000 suggestions, which opened in about 2 seconds and took about 1.4 for a press.

I also made two slips in a copy, and all 176 claims were still proved. One gave away an ordinary thing of the stranger's on the first night, with no use. The other had their texts always ask for the first thing that you packed, unless it was forbidden. The committed program does neither.

## 2027-01-09, at 1ffaf0e

A second look, where the review above didn't go. Two small bugs, both in what can be seen on the screen. I found none in the rules, the saves or the sums. The code is unchanged, so the bug above still stands.

### Bug: packing by keyboard in a narrow window, the thing that you're on is hidden

- **Input.** Open the page for the first time in a window of 768 by 1024, and press Tab 22 times, to the dental floss. Go on to the kite.
- **Right answer.** The page scrolls to show each thing as it takes the focus, as it does at 1280 wide. You have to see its name and ratings to decide whether to pack it.
- **What it did.** The floss, charger, novel, bear, ukulele and kite each take the focus while wholly behind the suitcase at the foot of the window. No focus shows anywhere for six presses. You can scroll to them by hand.
- **Also seen** for 6 of the 24 things at 390 by 844, 8 at 360 by 740, 10 at 640 by 360 and 12 at 800 by 600. At 360 and 800 wide, that includes the very first thing, the overcoat.

### Bug: the warning that the game can't be saved has a blank button

- **Input.** Block cookies and site data in Chromium, open the page at 390 by 844, and tap "Throw in the rest".
- **Right answer.** "Your changes couldn't be saved on this device" has a button that reads "Dismiss".
- **What it did.** The button is an empty cream box. Its label is there, in #fcfaf6 on #fffaf0. At this width the warning also covers nearly all of "Check it in", and was still there 15 seconds later. So the way on is to guess at the blank button, which does work.
- **Also seen** blank at 1280 by 720, in the week, with storage blocked or full.

### For the owner to decide

1. **Should a story that's sent in one tab wipe out a different one that's being written in another?** Reach Ottoline's request for the watch on Wednesday, as in the review above, and press "Tell its story" in two tabs. Type "Dad wore it to sea." in the second. The first still shows the stock story, so press "Send" there. The stock story is sent, and your own goes from the second tab and from the saved drafts, with no notice. README.md says that a story is kept until you send it. I haven't counted this as a bug, since what was sent is what that tab showed, and a thing has only one story in a week.

### What I tried

All of it was on the built page, in Chromium. I also read the rules, the screens and all three trips' words.

- Tabbing through packing, the stranger's turn, the choice of a present and the ending, at six sizes of window, checking that the focus can be seen. Only packing failed. I also held Enter down on mending, bans, replies and dialogs, and each acted once.
- Double clicks and taps on 17 controls, at four sizes: taking a thing out, checking in, the dialogs, presents, the story's form and a repair on the big day. None did more than one click would.
- Five weeks to the exchange in real time, from 320 by 568 to 1280 by 720, with one on a phone held sideways. After each message the thread was at its end and the replies fitted.
- Pictures of 46 things being worn or held, with up to four marks. Each showed its damage.
- Two tabs choosing the same present, one tab leaving the exchange while the other chose, and Back to a page that had missed a move. Each caught up, and nothing was given twice.
- Drafts for two things, while suggesting one and then the other. Both were kept.
- Storage that filled up and then had room again, where the next move saved those that had been missed.
- "Copy the story" through the real clipboard, after a present and a repair on the big day, and a look at the week in dark mode and high contrast.
