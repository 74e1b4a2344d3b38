# Reviews

## 2027-01-09, at 63bece2

One small bug, in a button. I found none in the rules, the saves or the sums.

The cases below pack the overcoat, suit, jumper, scarf, tie, watch, whisky, bear, kite, floss, novel and ukulele, in that order, and fly to Skarvøy. Until the day that's named, go empty-handed and say yes to everything.

### Bug: a double click on "Forbid it" can leave the thing allowed

- **Input.** In a window of 1280 by 720, press "Forbid something first" on the first night, and pick the good suit. Double-click the bottom quarter of "Forbid it". Start the week, go empty-handed, and tell Ottoline how it went.
- **Right answer.** The suit is forbidden, as after one click, and she asks for something else. README.md says that a double click makes no move that one click wouldn't.
- **What it did.** It saved a ban and then lifted it. The phone also sends "On second thought, you can use…" in your name, and on Monday "Ottoline wants your good suit", which you meant to keep for the wedding. Nothing is lent without a yes, and you can forbid it again.
- **Also seen** at 390, 768 and 1920 wide. It can happen in the middle of the button too: at 768 by 1024, on Wednesday, scroll just far enough to show the watch's "Forbid it", and double-click it.
- **"Allow it" does the reverse.** On a touch screen of 390 by 844, on Wednesday, with the whisky forbidden, double-tap the middle of its "Allow it". It's allowed, and then forbidden again.

### For the owner to decide

README.md gives each of these as a rule, so none counts as a bug.

1. **Should telling a story shut out a suggestion?** On Wednesday, tell the watch's story, and then suggest the whisky. Ottoline turns it down, at 5 against the watch's 6, though 4 would triumph. You can't tell the whisky's story to even things up, since she isn't asking for it. So you're back to forbidding the watch and remembering to allow it, which is what the ticket wanted to end. She turns down the kite, at 4, even with no story told.
2. **Should a save with an impossible move get the notice of damage?** In a Wednesday save, I changed Tuesday's `{"lend":0}` to `{"lend":3}`. It opened on Ottoline's Tuesday with no notice, and the moves after that were skipped. I could only bring this about by editing the save.

### What I tried

All of it was on the built page, in Chromium.

- 90 random weeks, 30 for each trip, played through the page's buttons with random packing, questions, repairs, secrets, bans, stories, 1,009 suggestions and 111 presents. The ratings, requests, verdicts, goodwill, previews of presents, tallies and P.S. all matched a model that I wrote apart from the project's.
- Double clicks and double taps on the week's buttons and items, off center too, from 360 to 1920 wide. "Suggest this instead" always made just one suggestion.
- Stories with markup, quotes, emoji, Hebrew, a line break, 200 unbroken letters, or only Unicode spaces. Each draft outlasted a reload, and the blank one wasn't sent.
- A save that's cut short, empty, `null` or has a slot out of range, and then the good save put back. Each bad one got the notice, and the good one opened where it was.
- Full storage, where the page warns and plays on, and a yes to "Start over?" after another tab had made a suggestion, where the week is kept.
- A save with 2,000 suggestions, which opened in about 2 seconds and took about 1.4 for a press.

I also made two slips in a copy, and all 176 claims were still proved. One gave away an ordinary thing of the stranger's on the first night, with no use. The other had their texts always ask for the first thing that you packed, unless it was forbidden. The committed program does neither.
