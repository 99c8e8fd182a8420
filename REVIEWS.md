# Reviews

## 2027-01-08, of ed7e50c

Two bugs, of which neither loses anything or gives a wrong verdict.

### What was tried

- **The built page, in Chromium on a real clock,** by mouse, keys and touch, at sizes from 320 by 568 to 1920 by 1080. Some flights were sped up. That took in a whole day with its flipbook and poster, a new day, P and Escape inside each dialog, and double presses on **Ask for this next** where it lies over **Try again**. Picks were timed with the processor at full speed, and slowed four and six times.
- **The album,** with two tabs, full storage, blocked storage, emptying from the other tab, and fifteen kinds of damaged or odd saved text.
- **The rules alone, for 1,440 days,** with exact, idle, random and tangling pilots. Nothing panicked, no wish repeated, no trial flight was under 55% like its wish, and each of 960 picks became the next wish.

### Bugs

1. **A pick can take well over ten seconds on a slow device.**
   - Input: at 390 by 800, hold Space and ↑ for three legs. At the third picnic, slow the processor four times in Chromium's developer tools, and ask for the cat a dozen times, waiting for each answer. The weather is random, so it may take a few games to get a cloud of about 150 puffs or more.
   - Right answer: "Next, Kofi hopes for a cat." within ten seconds, which is the ticket's limit. README.md said that no such wait was over eight.
   - What it did: for a cloud of 160 puffs, 2 of 14 waits were 13.9 s and 16.8 s. The second ended with the pick dropped, and no cat. For a cloud of 147, 1 of 4 was 13.6 s, and 2 of 4 were 13.3 s and 17.4 s when slowed six times. None was over ten seconds at full speed, or in 68 picks for clouds of up to 104 puffs.
   - README.md does warn that a slow device may wait longer, but the ticket makes no such exception.

2. **The ledger runs off the edge of a small phone that's held sideways.**
   - Input: open the page on a touch screen of 640 by 360, or 667 by 375.
   - Right answer: the page fits the width, as it does at 568 and 740, and the whole ledger shows.
   - What it did: the page is 664 and 682 wide from the first screen on. At 640, "billowed" and "rained" are cut off in mid-word. This machine's font is a wide one, so a phone's may overflow by less.

### For the owner to decide

1. **Should a wish be granted for doing nothing?** Touching nothing granted 83 of 5,760 legs after the first, one of them just 33% alike, and never closely enough for that star. With the trail hidden, that's two stars and a place in the album. For one, fly `Journey(34)` to the first picnic at a height of 210 and puffed up, drift on with an empty album, and touch nothing. It's a tortoise, 51% alike, as Otto hoped.
2. **Should following the dots always grant the wish?** It missed 1 of those 5,760 legs. That was a picked giraffe, after three legs flown low and puffed up, and the cloud arrived as a rabbit. Nothing but the dots shows a player how the trial flight steered.
3. **May a pick be refused?** The ticket doesn't provide for it, and bug 1 shows that it happens. The card says so, and the player can ask again.
4. **Should a waiting Drift on outlast a look at the album?** Ask for the camel, press **Drift on** during "Asking the wind…", and open and close the album. The pick gets ready, but the leg doesn't begin, and nothing says that the press was called off. Another press is all that it costs.
