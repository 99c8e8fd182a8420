# Rabbit into Crocodile

This is a short game about seeing animals in clouds. You are a cloud that looks like a rabbit, drifting toward a picnic where someone hopes to see a crocodile. You steer through weather that changes your shape, and the children below shout what they see. A day has five picnics and takes about three minutes. It ends in a flipbook, which you can save as a poster, and your best clouds go in an album that lasts from day to day.

## Run it

The page is written in Stet. With Stet and Node 22.15 or later installed, run this in the project's folder, and open http://127.0.0.1:8080.

    stet run --watch

## Fly your first leg

A *leg* is the flight to one picnic, and the first is always the same.

1. Press **Set off**, and move the mouse down to the grass. The hilltop rains off your ears.
2. After the hill, the dotted trail climbs. From there on, move the mouse up and down to keep the small ring in the cloud's middle on the trail.
3. Hold Space while the ring is on a gold bar, and let go in between. There are five bars, and the first pulls out your snout.

After about half a minute you reach the picnic, and its card says "A crocodile!" Press **Drift on** for the next wish, or **Try again** for a better likeness.

| To | Mouse | Keys | Touch |
|-|-|-|-|
| Rise and sink | Move it | ↑ and ↓ | Slide a finger on the sky |
| Puff up | Hold its button | Hold Space | Hold **Puff up** |
| Pause | **Pause** | P or Escape | **Pause** |

Weather takes hold of a puffy cloud, and hardly touches a tight one. The dashed outline is the wish. The trail is where a *trial flight* steered to make that animal, and the bars are where it puffed up. A hill holds a cloud above the dots. Turn off **Trail** for a harder game.

## The rules

Each rule is listed as proved or as only tested. The proofs have three gaps in common:
- Most are about the rules, and not the page around them. That each control applies the right rule, and that the page shows its answer, is only tested.
- None says that the page can't panic, or that a search ends. Indexes, overflow and the ranges of types are checked as it runs.
- Those about the page and its painting assume that the runtime behaves as Stet's experimental model says.

A *tick* is a sixtieth of a second of flight, and a *draft* is one try at making a leg's weather. In the tests, the *exact pilot* steers just as the trial flight did, and the *late pilot* is a sixth of a second late and a little too high.

### The children's names

The name and the percentages are those of the children's last glance, so in flight another animal may be closer for a moment. Animals face the way that the cloud drifts.

These are proved:
- The children name the closest silhouette, wherever the cloud sits in the sky. No other animal scores higher, and moving an outline changes no score. The **Gallery** ranks each animal once, from the closest to the furthest.
- They glance at the cloud as it is, twice a second and whenever it stops for a pause or a picnic.
- A picnic judges the cloud as it arrives, and its verdict never changes once the cloud has drifted on.

These are only tested:
- The outline is made from the puffs, and the silhouettes are computed from each animal's bones. The measure of their difference ignores size and the spacing of the puffs.
- A tie goes to the animal that's first in `animals.stet`, in the ranking too.
- A picnic's card says "Everyone agrees", or "They have to squint" if the cloud is under 50% like the animal that they name. That changes neither the name nor the verdict.

### The cloud and its ledger

The puffs are the bumps around the cloud's edge. Puffing up swells them, but doesn't change the outline that's judged. A cloud may tangle into wisps that cross, and is then judged by its whole edge, even where that's hidden.

These are proved:
- The cloud has from 24 to 160 whole puffs. The count is always the 64 of dawn, plus those that billowed out, less those that merged or fell as rain.
- The ledger counts every gain and every loss, and not just their balance. It begins empty, no tick lowers a count, and there's no rain in a leg without a hill.
- Leaving a picnic changes no puff. **Try again** winds the cloud and its ledger back to the start of the leg.
- Every cloud, even a trial flight's, keeps a body that's at least 21 wide and 25 high. Each gust, merge and raindrop is checked first, and doesn't happen if it would leave less.

These are only tested:
- The weather moves the puffs. Stretching adds some and squeezing merges them, while the area stays about the same unless the cloud tangles. No puff is swapped for another without a merge and a billow.
- A hilltop shoves the cloud upward, where its highest puffs fall as rain.
- The rabbit at dawn is 199 wide and 233 high, so the least body is a tenth of it each way. The check doesn't hold back a cloud that has body to spare.

### Wishes

Each leg after the first is made for the cloud that you bring to it. Its wish is a *surprise* unless you pick one. A missed wish doesn't end the day.

These are proved:
- A wish is the children's name for a trial flight through that leg's weather, which sets out with the very cloud that you do. Neither the weather nor the wish changes during a leg or on a second try.
- Every wish can be granted. Each tick moves your cloud as it would the trial's, so if you start a leg again and steer as the trial did on every tick, you arrive with exactly its cloud.
- When a surprise's drafts are compared, a fair likeness never loses to a poor one, or to an animal that has more stars in the album.

These are only tested, on a few days or ten albums each:
- Steering along the dots grants the wish, doing nothing misses it, and a day's wishes differ.
- A surprise favors animals that the album lacks, and then those with the fewest stars, so long as it finds a fair likeness of one within its four drafts. It favors none that has had its turn today, and goes by the album as it is once the cloud has arrived. This takes in scoring the drafts, and making the winner the wish.
- The exact pilot fills an album within five days, nine times in ten, and the late pilot grants 85% of the wishes.

### Picking the next wish

At a picnic, open the **Album** and press **Ask for this next**. That closes the album, and gives **Drift on** the focus. The card says "Asking the wind…" during the search for weather, and then "Next, Otto hopes for a swan." The search takes about a second, or several for a camel or a cat.

These are proved:
- You can ask just at the first four picnics, and for any animal but today's wishes and the one that the cloud is called. A later pick replaces an earlier one.
- The search finds only weather that leads to that animal. A pick is ready only once a trial flight through it, with the cloud that's at this picnic, is called that animal.
- The cloud can't drift on with a pick that isn't ready. A ready one becomes the next wish, and is used up.
- A pick lasts through flying, pausing and **Try again**, and needs new weather for the cloud that then arrives. It's dropped if that cloud is called the very animal.
- The search gives up only once it's told that its time is up, and after four drafts or more.
- Making a pick, getting it ready and dropping it leave the cloud, the flipbook, the verdict and its stars as they were.

These are only tested:
- A pick does get ready, and a press of **Drift on** waits for it. Once its time is up, the search takes any likeness of the animal, however rough.
- **Surprise me** drops a pick, and the next wish is then the one that it would have been with no pick.
- A pick stays in its own tab, isn't saved, and outlasts emptying the album. It leaves the album and the rest of the card alone, and its wish earns stars and a place as any other does.

These are only tried by hand, since a page test has no real clock, and can't make a search give up:
- The search's time is up after seven seconds, so that a pick is ready within ten.
- If it gives up, the pick is dropped, the card says so, and a waiting **Drift on** is called off. Asking again begins a different search, and drifting on brings the surprise.

### Stars

These are proved:
- A missed wish earns no star, and a granted one earns one. It earns another if its percentage is at least the trial flight's less 10, and another if the try hasn't seen the trail.
- **Try again** and **Drift on** each begin a fresh try, and nothing else does. Seeing the trail after arrival changes nothing.

These are only tested:
- A try has seen the trail if that showed at any time from setting off to arrival, pauses included.
- The card says which stars were earned, and the flipbook adds up the last try at each picnic.

### The album

The album opens at any time, and has a place for each of the twelve animals.

These are proved:
- A cloud that's offered takes its animal's place just if that's empty, or has fewer stars, or has as many and a lower percentage. So a tie keeps the older cloud, and every other place stays as it was. A missed wish gives no cloud.
- The children call each place's cloud that animal, at the percentage that's kept with it, even if it was read from damaged text. None is a dot, with every puff on one spot, which is checked as each cloud arrives or is read.
- The text that's made to save a cloud reads back as that very cloud.
- The page writes to the browser's storage only to save a cloud, or to **Empty the album** once a dialog has been answered yes. It removes an older cloud only after finding nothing as good in its place, and after writing the new one has reported success.

These are only tested:
- A cloud is offered as it arrives, with the player's own date, and the album shows each one with its stars.
- The album stays in this browser, and open tabs share it. A saved cloud is never lost, and no tab overwrites another's.
- If the browser won't save a cloud, that tab keeps it until the page is left, and tries again at each granted wish. The album and each granted picnic's card say so.
- A saved cloud that's damaged, wrongly named, wrongly scored or a dot leaves just its own place empty. Any other stays, however thin or small.
- Emptying the album empties it in every tab. It leaves the day alone, so a picnic's card still says what happened on arrival.

### The flipbook

These are proved:
- Each glance adds one page, with the children's name for its outline. Flying, pausing, trying again and drifting on never remove or change a page, so the flipbook has every try.
- The chapters go through all the pages in order, and a new one begins just where the name changes. The poster is given one page for each chapter, with that chapter's name.
- **Start a new day** does nothing until a dialog has been answered yes.

These are only tested:
- A chapter's cover is its best likeness. With reduced motion, the flipbook waits to be flipped.
- The day isn't saved, so a reload begins a new one. Once the cloud has set off, the page asks before it's left.

### The pictures

These are proved of what the painting code is asked to draw:
- Each frame has your own puffs, a shout, a dashed outline, and the trail just when it's turned on. Any shout or crayon is of the children's name for the cloud, the dashes and the daydream are of this leg's wish, and the trail is of this leg's plan.
- The places that are worked out for the shouts and the daydream have sky between them, for any name in any font.
- All the weather in view is painted, and each patch is given a label for its kind. That includes the spare layers of wind, which the trial flight had no use for.
- A picture of a page has that page's outline, and its animal if it's to have crayon.
- The poster pastes each of its pages once, with its own picture and caption. Their cells are in reading order, wholly on the sheet, and never overlap.

These are only tested, from a sample of pixels and places:
- What's drawn lands where it should, and can be seen. That takes in the shouts for a crocodile, and a poster of four chapters.
- A picture fits its frame. Weather lies within its own stretch of the leg, which is painted while any of it is on the canvas.
- A label shows as its weather comes near, clear of the others and within the sky's height.

### The controls and the screen

These are all only tested:
- The page flies 60 ticks a second, and slows down below four frames a second.
- Opening the gallery or the album, or leaving the tab, pauses a flight. A pause lets go of whatever was held.
- A press that was meant for the flight never leaves a picnic or restarts a leg. One that began in flight doesn't count on any card. For a second after each arrival, the card's buttons look as if they aren't ready, and a press that begins then never counts, however late it's let go. The verdict, the top bar and a pause's buttons don't wait.
- After that second the main button has the focus, unless you've moved that with Tab or Shift+Tab, or the gallery or the album is open.
- The top bar takes a tap while another finger is on the sky or on **Puff up**, and lifting that finger presses nothing.
- The page fits every width from 320 up, and the whole ledger shows.
- Every card opens at its top. Its buttons stay in view, and the rest may scroll. Its heading and the first card's aim show even on a short phone.

## Limits

- Stet's pages are experimental, and this one has been tried only in Chromium.
- A wish needs no least likeness. Rarely, doing nothing grants one, or following the dots misses one.
- A surprise may repeat a wish, if its drafts find nothing fresh.
- A slow device may wait over ten seconds for a pick, or have it refused.
- Opening the album calls off a waiting **Drift on**. So does opening the gallery, pressing P or Escape, or leaving the tab.
- The buttons on a card or in a dialog need a finger by itself.
- Letting go of a Space that's held from the flight can close a dialog, and a second tap on **Ask for this next** can land on **Surprise me**.
- If nothing was ever saved and there's still no room, the tabs can't hear each other, and each has its own album.
- Damage that leaves a believable saved cloud, such as one good date for another, isn't noticed.
- A change to the measure of difference would empty each saved place whose percentage it moved.
- If the browser's graphics restart, small pictures may stay blank until they're next opened.

## The code

`stet prove` proves the claims, and `stet test` runs the tests, which takes about ten minutes and needs Chromium.

- `site/src/rules/` has no vars or views. Start with `journey.stet`. The three rules of SPEC.md are in `naming.stet`, `cloud.stet` and `leg.stet`. `planner.stet` searches for a surprise and `errand.stet` for a pick, and `next_leg.stet` holds what they find.
- `site/src/paint/` draws on a canvas.
- `site/src/game.stet`, `input.stet` and `shelf.stet` hold the state, and the other files there are views.
- The tests share their helpers through `rules/pilots.tests` and `playing.tests`.
- `saved/` records the layout of a saved cloud. After changing that, run `stet accept`.

The page uses Stet's look, icons, dialog and tooltips. It leaves out widgets/shortcuts, which runs a command for each press, since flying needs to know how long a key is held. The album uses `Storage` in place of `storage.slot` or `storage.records`, where the later of two tabs' saves can win though it's the worse cloud.
