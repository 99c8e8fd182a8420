# Rabbit into Crocodile

You are a cloud that looks like a rabbit, drifting toward a picnic where someone hopes to see a crocodile. Brush a hilltop to rain off your ears, dip your nose in a fast wind to pull out a snout, and hear what the children call you. A day has five picnics and takes about three minutes. It ends in a flipbook of everything that you were called, which you can save as a poster.

| To | Mouse | Keys | Touch |
|-|-|-|-|
| Rise and sink | Move it | ↑ and ↓ | Slide a finger on the sky |
| Puff up | Hold its button | Hold Space | Hold **Puff up** |
| Pause | **Pause** | P or Escape | **Pause** |

Weather takes hold of a puffy cloud, and hardly touches a tight one. The dashed outline is the wish. The dotted trail is how a trial flight got there, with a gold bar wherever it puffed up. Turn off **Trail** for a harder game.

The page is written in Stet, whose pages are experimental. It has been tried only in Chromium.

    stet run --watch    # serves it, with Node 22.15 or later
    stet prove          # proves the claims
    stet test           # runs the tests, some of them in Chromium

## The rules that it keeps

The proofs are about calls that return. None says that the page can't panic, or what it draws.

**The children always name the closest silhouette, wherever the cloud sits in the sky.**
- Proved: no animal in the gallery differs less from an outline than the one that's named, or scores higher. Moving an outline changes neither its name nor its scores. A picnic judges the cloud as it is on arrival.
- Only tested: the measure of difference itself, that size doesn't matter, and the silhouettes that are computed from each animal's bones.

**The cloud is a whole number of puffs, and every gain or loss is counted.**
- Proved: the count is always the 64 of dawn, plus those that billowed out, less those that merged or fell as rain. It stays from 24 to 160, and leaving a picnic changes no puff.
- Only tested: when a puff comes or goes, and how the weather moves it.

**Each requested shape comes from a trial flight through those same winds.**
- Proved: a wish is the children's name for the cloud that the trial flight returns, given that leg's weather. The trial sets out with the very cloud that the player does, and neither the weather nor the wish changes during a leg or on a second try.
- Only tested, on a few days each: that the trial is a flight like the player's, so that steering as it did gives exactly its cloud, that flying a little late and off course still grants most wishes, that doing nothing grants none, and that the wishes differ. The search for weather prefers a fresh animal, but settles for its best after four drafts.

**The flipbook has everything that the cloud was called.**
- Proved: each page has the children's name for the outline on it, and flying, trying again and drifting on never remove or change a page.
- Only tested: that a page is added twice a second, and the grouping into chapters.

Page tests play the game by mouse, keys and touch, and read back its figures, its lists and some pixels of its pictures. Of the poster, they check only the file's name and dimensions.

## What the brief left open

- The puffs are the bumps around the cloud's edge. Stretching it adds some, and squeezing merges them, while its area stays about the same. Puffing up swells the bumps, but isn't part of the outline that's judged.
- A hilltop shoves the cloud upward, and its highest puffs fall as rain. That's how a hill below takes off the ears above.
- The first leg is always the same, and each later one is made for the cloud that you bring to it.
- A missed wish doesn't end the day. **Try again** winds the cloud and its ledger back to the start of the leg, and the flipbook keeps both tries.
- Animals face the way that the cloud drifts, and a tie goes to the one that's first in `animals.stet`.
- Nothing is saved, so a reload begins a new day.

## The code

- `site/src/rules/` has no vars or views. Start with `journey.stet`. The three rules of the brief are in `naming.stet`, `cloud.stet` and `leg.stet`.
- `site/src/paint/` draws on a canvas.
- `site/src/game.stet` and `input.stet` hold the state, and the other files there are views.

The page uses Stet's look, icons, dialog and tooltips. It leaves out widgets/shortcuts, which runs a command for each press, since flying needs to know how long a key is held.
