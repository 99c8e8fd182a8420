# Reviews

## 2027-01-08, of ed7e50c

Two bugs, of which neither loses anything or gives a wrong verdict.

### What was tried

- **The built page, in Chromium on a real clock,** by mouse, keys and touch, at sizes from 320 by 568 to 1920 by 1080. Some flights were sped up. That took in a whole day with its flipbook and poster, a new day, P and Escape inside each dialog, and double presses on **Ask for this next** where it lies over **Try again**. Picks were timed with the processor at full speed, and slowed four and six times.
- **The album,** with two tabs, full storage, blocked storage, emptying from the other tab, and fifteen kinds of damaged or odd saved text.
- **The rules alone, for 1,440 days,** with exact, idle, random and tangling pilots. Nothing panicked, no wish repeated, no trial flight was under 55% like its wish, and each of 960 picks became the next wish.

### Bugs

1. **A pick can take well over ten seconds on a slow device.**
   - Input: at 390 by 800, hold Space and ↑ for three legs. At the third picnic, slow the processor four times in Chromium's developer tools, and ask for the cat a dozen times, waiting for each answer. The weather is random, so it may take a few games to get a cloud of about 150 puffs or more.
   - Right answer: "Next, Kofi hopes for a cat." within ten seconds, which is the ticket's limit. README.md said that no such wait was over eight.
   - What it did: for a cloud of 160 puffs, 2 of 14 waits were 13.9 s and 16.8 s. The second ended with the pick dropped, and no cat. For a cloud of 147, 1 of 4 was 13.6 s, and 2 of 4 were 13.3 s and 17.4 s when slowed six times. None was over ten seconds at full speed, or in 68 picks for clouds of up to 104 puffs.
   - README.md does warn that a slow device may wait longer, but the ticket makes no such exception.

2. **The ledger runs off the edge of a small phone that's held sideways.**
   - Input: open the page on a touch screen of 640 by 360, or 667 by 375.
   - Right answer: the page fits the width, as it does at 568 and 740, and the whole ledger shows.
   - What it did: the page is 664 and 682 wide from the first screen on. At 640, "billowed" and "rained" are cut off in mid-word. This machine's font is a wide one, so a phone's may overflow by less.

### For the owner to decide

1. **Should a wish be granted for doing nothing?** Touching nothing granted 83 of 5,760 legs after the first, one of them just 33% alike, and never closely enough for that star. With the trail hidden, that's two stars and a place in the album. For one, fly `Journey(34)` to the first picnic at a height of 210 and puffed up, drift on with an empty album, and touch nothing. It's a tortoise, 51% alike, as Otto hoped.
2. **Should following the dots always grant the wish?** It missed 1 of those 5,760 legs. That was a picked giraffe, after three legs flown low and puffed up, and the cloud arrived as a rabbit. Nothing but the dots shows a player how the trial flight steered.
3. **May a pick be refused?** The ticket doesn't provide for it, and bug 1 shows that it happens. The card says so, and the player can ask again.
4. **Should a waiting Drift on outlast a look at the album?** Ask for the camel, press **Drift on** during "Asking the wind…", and open and close the album. The pick gets ready, but the leg doesn't begin, and nothing says that the press was called off. Another press is all that it costs.

## 2027-01-08, a second look, of f5a59e1

Four more bugs. The first is rare, but it puts a dot in the album. The others lose nothing that's saved.

### What was tried

- **The rules alone, with a pilot who tries to wreck the cloud,** by choosing whichever of eleven heights leaves it least like any animal. It flew 100 days, and 390 more as far as the fourth picnic. Others flew 597 days puffed up at one height, and 151 at random heights with 20 tries a leg. Nothing panicked.
- **The built page, in Chromium,** with most flights sped up. That took in two fingers at once, two mouse buttons, a release outside the sky, where the focus goes, Back and repeated reloads, a tab that's hidden in flight or during a pick, four languages and time zones, dark mode, forced colors, and a restart of the graphics process. Each screen was measured at 28 sizes from 320 by 256 to 3440 by 1300, among them what a phone's browser leaves between its bars. Touch was emulated, and nothing was tried on a real phone.
- **A day of 80 tries,** with 5,196 pages and 463 chapters. The flipbook opened in 2.4 s, and the poster was saved in 10 s.
- **The same day with and without a pick,** for four seeds. After **Surprise me**, the wish was the same as with no pick.

### Bugs

1. **A tangled cloud can collapse to a single dot, which is called a rabbit and can go in the album.**
   - Input: fly `Journey(81)` with an empty album and no picks, puffed up throughout. Hold each of these heights for 280 ticks, or until the cloud arrives. The built page flies that day if `crypto.getRandomValues` fills its `Uint32Array` with 1,000,000,081.

     | Leg | Wish | Heights |
     |-|-|-|
     | 1 | crocodile | 210, 471, 210, 384, 442, 471, 471 |
     | 2 | swan | 210, 355, 500, 268, 442, 326, 442 |
     | 3 | snail | 210, 239, 442, 210, 210, 384, 239 |
     | 4 | giraffe | 471, 210, 210, 500, 239, 239, 210 |
     | 5 | rabbit | 500, 471, 413, 297, 355, 210, 210 |

   - Right answer: a cloud that still has an outline, and is named for it. README.md allows a tangle, but cloud.stet says that no weather can wipe the cloud out, and a dot has no closest silhouette.
   - What it did: on the last hill, at x = 3040, one tick took the cloud from 160 puffs, 409 wide and 324 high, to 24 puffs that were all on one spot. It stayed so, with all twelve animals at 0%. The card said "it's just what Juniper hoped for", with a star and "New in your album". After a reload, the album still had "rabbit 0%".
   - It happened just once, in the wrecking pilot's 490 days, and no other pilot arrived so. **Try again** winds the cloud back, but the album keeps the dot.
   - It would be worse at an earlier picnic, where I didn't see it happen. Given that dot as their start, ten of ten searches for a surprise wished for a 0% rabbit that was still a dot, and ten of ten for a swan gave up. By the rules, such a wish earns three stars with the trail hidden, and so would replace any two-star rabbit.

2. **On a touch screen, Pause does nothing while another finger is flying the cloud.**
   - Input: at 390 by 800, set off. Keep one finger on the sky or on **Puff up**, and tap **Pause** with another.
   - Right answer: the flight pauses. README.md gives that button as the only way to pause by touch, and both of the other controls are held down.
   - What it did: the cloud flew on, even once both fingers were lifted. **Album**, which is to open "at any time", and **Trail** were ignored in the same way. **Pause** works for a finger by itself.

3. **On a short screen, the first card opens scrolled past what the game is about.**
   - Input: open the page on a touch screen of 375 by 553 or 844 by 290, which is about what a phone's browser leaves between its bars.
   - Right answer: it begins with "Someone is hoping for a crocodile.", and the sentence that tells a newcomer the aim.
   - What it did: at 844 by 290, that heading and "You are a cloud…" were both out of view, and the card began at "Rise and sink". At 375 by 553, it began with half a line, and then "the picnic." Scrolling up shows the rest. This machine's wide font makes the card taller than a phone's may.

4. **The card's and the flipbook's pictures go blank if the browser's graphics restart.**
   - Input: with Chromium drawing canvases on its GPU (here, SwiftShader), send `Browser.crashGpuProcess` at a picnic, or with the flipbook stopped. It stands in for a driver's reset.
   - Right answer: the pictures come back, as the sky does.
   - What it did: both of the card's pictures were still blank after six seconds, and the open page and every chapter's cover after eight. An album that was opened afterward was fine.

The first review's bug 2 isn't only on phones that are held sideways. The page is also too wide at 610 by 530 and at 700 by 600.

### For the owner to decide

1. **Should the focus stay where the player has put it?** Press Shift+Tab half a second after a missed picnic's card appears, and **Try again** has the focus. At one second it jumps to **Drift on**, so an Enter that was meant for another try leaves that picnic for good. README.md does say that the main button then has the focus.
2. **Should a wish need some least likeness?** Besides the dot, the wrecking pilot granted 22 wishes in its first 100 days, at 10% to 33% alike. A least likeness would also bear on the first review's question about doing nothing.
3. **Should a Space that's held from the flight close a dialog?** Hold Space, click **Album** or **Gallery**, and let Space go. The dialog closes again, and the flight stays paused.
4. **Should Surprise me wait a moment after a pick?** At 390 by 800, it can appear under the **Ask for this next** that was just tapped. A second tap 0.4 s later dropped the pick. Quicker double taps, and double clicks, did no harm.
