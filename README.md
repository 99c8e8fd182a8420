# Rabbit into Crocodile

You are a cloud that looks like a rabbit, drifting toward a picnic where someone hopes to see a crocodile. Brush a hilltop to rain off your ears, dip your nose in a fast wind to pull out a snout, and hear what the children call you. A day has five picnics and takes about three minutes. It ends in a flipbook of everything that you were called, which you can save as a poster. Your best cloud for each wish goes in an album, which lasts from day to day. At a picnic, you can pick the next wish from it.

| To | Mouse | Keys | Touch |
|-|-|-|-|
| Rise and sink | Move it | ↑ and ↓ | Slide a finger on the sky |
| Puff up | Hold its button | Hold Space | Hold **Puff up** |
| Pause | **Pause** | P or Escape | **Pause** |

The top bar takes a tap while another finger is on the sky or on **Puff up**, and lifting that finger presses nothing. The buttons on a card or in a dialog need a finger by itself.

Weather takes hold of a puffy cloud, and hardly touches a tight one. The dashed outline is the wish. The dotted trail is where a trial flight steered to get there, with a gold bar wherever it puffed up. A hill holds a cloud above the dots. Turn off **Trail** for a harder game, and another star.

The page is written in Stet, whose pages are experimental. It has been tried only in Chromium.

    stet run --watch    # serves it, with Node 22.15 or later
    stet prove          # proves the claims
    stet test           # runs the tests, some of them in Chromium

## Stars and the album

- A missed wish earns no star, and a granted one earns one. It earns another if its percentage is at least the trial flight's less 10, and another if the trail was hidden from setting off to arrival, pauses included. **Try again** and **Drift on** each begin a fresh try. The flipbook counts the last try at each picnic.
- **Album** opens at any time, and pauses a flight. It has a place for each of the twelve animals, with the best cloud that has granted that wish. More stars is better, then a higher percentage, and a tie keeps the older cloud. A cloud goes in as it arrives, and its date is the player's own.
- After the first leg, a wish that you haven't picked favors animals that the album lacks, and then those with the fewest stars, so long as the search finds a fair likeness of one. No animal is favored that has had its turn today. The search goes by the album as it is once the cloud has arrived, and a leg keeps its wish.
- The album stays in this browser, and open tabs share it. If the browser won't save a cloud, that tab keeps it until the page is left, says so on the album and on each granted picnic's card, and tries again at each granted wish.
- A saved place is empty if it's damaged, if the children wouldn't give its cloud that name and that percentage, or if its cloud is a dot, with every puff on one spot. Any other cloud stays, however thin or small.
- **Empty the album** asks first, and empties it in every tab. It leaves the day alone, so a picnic's card still says what happened on arrival. If nothing was ever saved and there's still no room, the tabs can't hear each other, and each has its own album.

## Picking the next wish

- At each of the first four picnics, every place in the album has **Ask for this next**, but for the animals that have been wished for today and the one that the cloud is now called. Pressing it closes the album, and gives **Drift on** the focus.
- The card says "Asking the wind…" while the page searches for weather that leads to that animal, and then "Next, Otto hopes for a swan." A press of **Drift on** waits for that.
- The search takes about a second for most animals, and several for a camel or a cat. After seven seconds it takes any weather that leads to the animal, however rough the likeness. If it then has none, and has made at least four drafts, it drops the pick and the card says so. A waiting **Drift on** is called off, and asking again begins a different search. So a device that can't make four drafts in ten seconds may wait longer.
- A later pick replaces an earlier one, and **Surprise me** drops it. The next wish is then the one that it would have been with no pick.
- A pick lasts through **Try again**, and is got ready afresh for the cloud that arrives. If that's called the very animal, the pick is dropped.
- A pick is for one leg, in this tab alone, and isn't saved. Emptying the album doesn't drop it. A picked wish earns stars and a place as any other does.

## The rules that it keeps

The proofs below have two gaps in common:
- Most are about the game's rules, and not the page around them. That each key and button applies the right rule, and that the page shows its answer, is only tested.
- No proof says that the page can't panic, or that a search ends. Indexes, overflow and the ranges of types are checked as it runs.

A *tick* is a sixtieth of a second of flight. A *draft* is one try at making a leg's weather. The *exact pilot* steers just as the trial flight did, and the *late pilot* is a sixth of a second late and a little too high.

**The children always name the closest silhouette, wherever the cloud sits in the sky.** They look up twice a second, and whenever the cloud stops, for a picnic or a pause. The name and the percentages are of their last glance. So in flight, another animal may be closer for a moment before they say so.
- Proved: no animal in the gallery differs less from an outline than the one that's named, or scores higher. Moving an outline changes neither its name nor its scores. A ranking has each animal once, from the closest to the furthest.
- Proved: a glance is of the cloud as it is on that tick, and the last one is always under 30 ticks old, which is half a second of flight. Stopping the cloud leaves them with a glance of it as it is. A picnic judges the cloud as it is on arrival, and its verdict never changes once the cloud has drifted on.
- Only tested: the measure of difference itself, that neither size nor the spacing of the puffs matters, that a ranking begins with the name in a tie, the outline that's made from the puffs, and the silhouettes that are computed from each animal's bones. So is that the page flies 60 ticks a second.

**The cloud is a whole number of puffs, and every gain or loss is counted.**
- Proved: the count is always the 64 of dawn, plus those that billowed out, less those that merged or fell as rain. It stays from 24 to 160, and leaving a picnic changes no puff.
- Proved: in each tick, the billowed line goes up by one each time that a puff billows out, and the merged line by one for each merge, whatever else comes or goes. So the ledger has every gain and every loss, and not just their balance.
- Proved: the ledger begins empty, no tick lowers any of its counts, and there's no rain in a leg without a hill. **Try again** takes it back exactly to the start of the leg.
- Only tested: when a puff comes or goes, that none is swapped for another without a merge and a billow, and how the weather moves it.

**However you fly, the cloud keeps a body.** It's always at least a tenth as wide, and a tenth as high, as the rabbit at dawn. It holds its shape against a gust that would leave it less, and keeps any puff that it can't spare, even on a hilltop.
- Proved: every cloud, whether it's yours or a trial flight's, is at least 21 wide and 25 high. That's because each gust, merge and raindrop is checked before it happens.
- Only tested: that the rabbit at dawn is 199 wide and 233 high, and that the check doesn't hold back a cloud that has body to spare.

**Each requested shape comes from a trial flight through those same winds.**
- Proved: a wish is the children's name for the cloud that the trial flight returns, given that leg's weather. The trial sets out with the very cloud that the player does, and neither the weather nor the wish changes during a leg or on a second try.
- Proved: each tick moves the player's cloud as it would the trial's, through all of that leg's weather and no other. So every wish can be granted: a player who starts a leg again, and steers as the trial did on every tick, arrives with exactly its cloud.
- Only tested, on a few days each: that steering along the dots grants the wish, that the late pilot grants most wishes, that doing nothing misses them, and that a day's wishes differ. There are exceptions: in a run by hand of 5,760 legs, the dots missed one wish, and doing nothing granted 83.

**The flipbook has everything that the cloud was called.**
- Proved: each glance adds one page, which has the children's name for the outline on it. Flying, pausing, trying again and drifting on never remove or change a page, and **Start a new day** does nothing until a dialog has been answered yes.
- Proved: the chapters go through all the pages in order, and a new one begins just where the name changes. The poster is given one page for each chapter, with that chapter's name.
- Only tested: that a chapter's cover is its best likeness, and that the page asks before a reload.

**Stars are earned as the rules above say.**
- Proved: a missed wish earns none. A granted one earns one, another just if it's within 10 points of that leg's trial flight or above it, and another just if the try hasn't seen the trail. Once a try has seen the trail, only **Try again** or **Drift on** gives a fresh start. Seeing it after arrival changes nothing.
- Only tested: that the page notices whenever the trail shows in a try, what the card says, and the flipbook's total.

**A place in the album only ever gets better, unless you agree to empty the album.**
- Proved: a cloud that's offered to an album takes its animal's place just if that's empty, or has fewer stars, or has as many and a lower percentage. Every other place stays as it was.
- Proved: the page writes to the browser's storage only to save a cloud, or to empty the album once a dialog has been answered yes. Saving removes an older cloud only after reading its place has found nothing as good, and writing the new cloud has reported success.
- Only tested: that a saved cloud is never lost, since reading and writing the storage aren't proved. So is that each arrival is offered, that no tab can overwrite another's cloud, and what happens with two tabs, a reload or full storage.

**Every cloud in the album is one that the children call that animal, at the percentage shown.**
- Proved: each place's cloud has that name and the percentage that's kept with it, whether it has just arrived or has been read from any saved text. None is a dot, which is checked as each one arrives or is read. A missed wish gives no cloud for the album, and the text that's made to save a cloud reads back as that very cloud.
- Only tested: what the album's page shows, and that damage empties just its own place. Damage that leaves a believable cloud, such as one good date for another, isn't noticed. A change to the measure of difference would empty each saved place whose percentage it moved.

**Wishes help to fill the album.**
- Proved: when drafts are compared, a fair likeness never loses to a poor one, or to an animal that has more stars.
- Only tested: that the drafts aim at what the album needs, that their likenesses and stars are worked out rightly, and that the winner becomes the wish. So is that the search for a surprise wish ends within four drafts.
- Only tested, on ten albums each: that the exact pilot fills an album within five days, nine times in ten, and that the late pilot grants 85% of the wishes. In a run by hand of 400 albums each, the exact pilot filled all within four days, and the late one granted 94%.

**When the card says what the next child hopes for, that is the next wish.**
- Proved: a pick is ready only with weather in which a trial flight, setting out with the cloud that's at this picnic, is called that animal. Drifting on then makes it the wish, and uses up the pick. The cloud can't drift on with a pick that isn't ready.
- Proved: an animal can be asked for just at the first four picnics, and just if it hasn't been wished for today and isn't the cloud's name. A later pick replaces an earlier one. Flying, pausing and trying again keep the animal, unless the cloud arrives as it, which drops the pick.
- Proved: the search finds only weather that leads to the animal that it was given. It gives up only once it's told that its time is up, and after four drafts or more.
- Only tested: that a pick ever gets ready, and that with no pick the wish is as it would have been. In a run by hand of 9,459 picks, 1,892 of them for tangled clouds, every search found weather within eight drafts, and the late pilot granted 92%.
- Only tried by hand, in Chromium: that a pick is ready within ten seconds, and the card of a search that gives up. The ten seconds held at full speed. With the processor slowed four times, a cloud of 160 puffs waited up to 17 seconds for a cat, and once the search gave up. REVIEWS.md has the details.

**Picking changes nothing about the cloud, this picnic's verdict and stars, the flipbook or the album's clouds.**
- Proved: making a pick, getting it ready and dropping it leave the cloud, the flipbook, the verdict and its stars as they were.
- Only tested: that picking leaves the album and the rest of the card alone.

**The pictures show what the rules decided.** These proofs stop at what the painting code is asked to draw, and say nothing of where it lands on the canvas or whether it can be seen. They assume that the page's runtime behaves as Stet's experimental model says.
- Proved: each frame paints the player's own puffs, a shout, a dashed outline, and the trail just when it's turned on. Any shout or crayon in the sky is of the children's name for the cloud, the dashes and the daydream are of this leg's wish, and the trail is of this leg's plan.
- Proved: the places that are worked out for the shouts leave sky between them, and between them and the daydream, for any name in any font. That they're painted there is only tested, for a crocodile.
- Proved: all the weather of each stretch that's in view is painted, with its spare layer, and each patch is given a label for its kind. What counts as in view, that weather lies within its stretch, and where and when a label shows are only tested.
- Proved: a picture of a page paints that page's outline, and its animal if it's to have crayon. That both fit in the frame is only tested.
- Proved: the poster pastes each of its pages once, in order, with that page's own picture and caption. Each is given a cell of its own that's wholly on the sheet, in reading order, and no two cells overlap. That a picture and its caption land in their cell is only tested, from the pixels of a saved poster of four chapters.
- Only tested: the pixels, the controls, and what the views are given and show. Page tests play the game by mouse, keys and touch, and read back its figures, its lists and some pixels of its pictures.

**A press that was meant for the flight never leaves a picnic or restarts a leg.** For one second after each arrival, the card's buttons do nothing, and look as if they aren't ready. A press that begins before then never counts, however late it's let go. Then the main button has the focus, unless you've moved that with Tab or Shift+Tab, or the gallery or the album is open. The verdict shows at once, and the top bar works throughout. A pause's buttons work at once, but not for a press that began in flight.
- Only tested, with Space, Enter, a mouse and a finger.

**The page fits every width from 320 up, and the whole ledger shows.**
- Only tested, at every sixteenth width up to 1,200, with the figures of a day that's flown puffed up. Figures of seven digits were tried by hand.

**Every card opens at its top.** Its buttons stay in view, and the rest may scroll.
- Only tested: that the heading and the main button of each card show without scrolling, and so does the first card's aim, on touch screens of 375 by 553, 844 by 290, 320 by 568 and 640 by 360. The first card and the pause's are also opened at sixteen other sizes.

## Limits

- A wish needs no least likeness. Rarely, doing nothing grants one, or following the dots misses one.
- A slow device may wait over ten seconds for a pick, or have it refused.
- Opening the album calls off a waiting **Drift on**.
- Letting go of a Space that's held from the flight can close a dialog, and a second tap on **Ask for this next** can land on **Surprise me**.
- If the browser's graphics restart, small pictures may stay blank until they're next opened.

## What the brief left open

- The puffs are the bumps around the cloud's edge. Stretching it adds some, and squeezing merges them, while its area stays about the same unless it tangles. Puffing up swells the bumps, but isn't part of the outline that's judged.
- The cloud may tangle into wisps that cross. It's then judged by its whole edge, even where that's hidden.
- A hilltop shoves the cloud upward, and its highest puffs fall as rain. That's how a hill below takes off the ears above.
- The first leg is always the same, and each later one is made for the cloud that you bring to it. A wish that you haven't picked may repeat, when the search for weather finds nothing fresh in its four drafts.
- All weather is labeled as it comes near, and that includes the spare layers of wind, which the trial flight had no use for. The labels are clear of each other, and within the sky's height.
- A picnic's card says "Everyone agrees", or "They have to squint" when the cloud is under 50% like the animal that they name. That changes neither the name nor the verdict, and is only tested.
- A missed wish doesn't end the day. **Try again** winds the cloud and its ledger back to the start of the leg. The ledger belongs to the cloud, and the flipbook is what remembers both tries.
- Animals face the way that the cloud drifts, and a tie goes to the one that's first in `animals.stet`.
- The day isn't saved, so a reload begins a new day. Once the cloud has set off, the page asks before it's left, and before **Start a new day**.

## The code

- `site/src/rules/` has no vars or views. Start with `journey.stet`. The three rules of the brief are in `naming.stet`, `cloud.stet` and `leg.stet`, and the album's are in `album.stet`. `planner.stet` searches for a surprise wish, and `errand.stet` for a picked one.
- `site/src/paint/` draws on a canvas.
- `site/src/game.stet`, `input.stet` and `shelf.stet` hold the state, and the other files there are views.
- `saved/` records the layout of a saved cloud. After changing that, run `stet accept`.

The page uses Stet's look, icons, dialog and tooltips. It leaves out widgets/shortcuts, which runs a command for each press, since flying needs to know how long a key is held. The album uses `Storage` in place of `storage.slot` or `storage.records`, where the later of two tabs' saves can win though it's the worse cloud.
