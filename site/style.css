/* Each part of the page has its rules in one place, with those for other screens after the usual ones.
   These kinds of screen come up throughout:

     small     width < 56rem, or height < 34rem
     narrow    width < 38rem
     low       height < 34rem, and landscape
     upright   aspect-ratio < 1.15, and any other screen is wide */

@import "stet/look";

@palette { color: #c8432f; gray: warm }

:root {
  /* paint/colors.stet has these four too, for the pictures. */
  --paper: #fffaf0;
  --ink: #27365a;
  --crayon: #d9482f;
  --gold: #ffd95a;

  --faint-ink: #5b6685;
  --leaf: #2c7a4b;
  --sand: #e9e1d0;
  --pale-sky: #dcebf8;
  --page-edge: #d8ccb4;

  /* The evening sky behind the album and the flipbook, from the top down. */
  --night: #2c3268;
  --twilight: #5d4f92;
  --afterglow: #a8687e;

  --radius: 0.8rem;
  --font-size: 1rem;
  --font-sans: ui-rounded, "SF Pro Rounded", Nunito, "Trebuchet MS", system-ui, sans-serif;
  --font-heading: "Iowan Old Style", Palatino, "Palatino Linotype", Georgia, serif;
}

main {
  display: flex;
  flex-direction: column;
  height: 100dvh;
  background: var(--paper);
  color: var(--ink);
}

h1, h2, h3 { font-family: var(--font-heading) }
h1, h2, h3, p, dl, figure, li { margin: 0 }
ul, ol { margin: 0; padding: 0; list-style: none }

.snapshot { display: block; width: 100%; height: auto; border-radius: 0.6rem }

/* The top bar. On a small screen its tools are only icons, and on a narrow one the route goes below. */

.top-bar {
  display: flex;
  align-items: center;
  justify-content: space-between;
  gap: 0.5rem;
  padding: 0.4rem 1.25rem;

  h1 { font-size: 1.4rem; white-space: nowrap }
  i { color: var(--crayon); font-weight: 400 }
  .tools { display: flex; gap: 0.25rem }

  @media (width < 56rem) or (height < 34rem) {
    padding: 0.2rem 0.75rem;

    h1 { font-size: 1.15rem }
    .tools span { position: absolute; width: 1px; overflow: hidden; clip-path: inset(50%) }
  }

  @media (width < 38rem) {
    flex-wrap: wrap;
    gap: 0;

    .tools { gap: 0 }
    .tools button { width: 2.5rem; padding-inline: 0 }
  }
}

.route {
  display: flex;
  flex: 0 1 26rem;

  li { display: flex; flex: 1; align-items: center; color: #7fb0dc }
  .gauge { height: 0.25rem; border-radius: 0 }

  .stop {
    display: grid;
    place-items: center;
    width: 1.6rem;
    height: 1.6rem;
    border-radius: 50%;
    background: var(--sand);
    color: var(--ink);
    font-size: 0.8rem;
    font-weight: 700;
  }

  .granted { background: var(--leaf); color: white }
  .missed { background: var(--faint-ink); color: white }

  @media (width < 38rem) { flex-basis: 100%; order: 1 }
}

/* The sky. On an upright screen, the cards and the button go below it, where they can't hide the cloud. */

.stage {
  position: relative;
  flex: 1;
  min-height: 0;

  @media (aspect-ratio < 1.15) { display: flex; flex-direction: column }
}

#sky {
  position: absolute;
  width: 100%;
  height: 100%;

  @media (aspect-ratio < 1.15) { position: static; flex: 1 0 min(9rem, 40%); height: 0 }
}

#sky, .puff { touch-action: none; user-select: none; -webkit-user-select: none }

.puff {
  position: absolute;
  inset: auto 1rem 0.75rem auto;
  height: 3.5rem;
  padding-inline: 1.5rem;
  border-radius: 2rem;
  background: var(--paper);
  color: var(--ink);
  font-weight: 700;
  box-shadow: 0 4px 0 rgb(20 50 40 / 0.3);

  &[aria-pressed="true"] { background: var(--gold); box-shadow: none }

  @media (aspect-ratio < 1.15) {
    position: static;
    flex: none;
    height: 4.5rem;
    margin: 0.75rem;
    background: var(--pale-sky);
    font-size: 1.2rem;
  }
}

/* The cards. Their class is `note`, since Stet's look has a `card` of its own. */

.note {
  position: relative;
  display: grid;
  gap: 0.9rem;
  overflow: auto;
  padding: 1.5rem 1.75rem;
  background: var(--paper);

  h2 { font-size: 2rem; line-height: 1.15 }
  dl { display: block; font-size: 0.92rem }
  dt { color: var(--ink); font-weight: 700 }
  dd { margin: 0 0 0.5rem; color: var(--faint-ink) }
  button { flex: 1; min-height: 2.75rem }

  /* The buttons stay in view, so a card that scrolls stays at its top as one of them takes the focus. */
  footer {
    position: sticky;
    bottom: 0;
    display: flex;
    flex-wrap: wrap;
    gap: 0.5rem;
    background: var(--paper);
    box-shadow: 0 1rem 0 0.4rem var(--paper), 0 0 0 0.4rem var(--paper);
  }

  /* On a wide screen, a card floats beside the cloud. */
  @media (aspect-ratio >= 1.15) {
    position: absolute;
    top: 44%;
    left: 73%;
    translate: -50% -50%;
    width: min(28rem, 46%);
    max-height: 86%;
    border-radius: 1.25rem;
    box-shadow: 0 12px 36px rgb(25 50 100 / 0.25);

    @media (height < 34rem) { top: 50%; max-height: 96% }

    /* In a tiny window it covers the sky, since its buttons only fit if they're side by side. */
    @media (height < 20rem) and (width < 34rem) { left: 50%; width: 96% }
  }

  @media (width < 56rem) or (height < 34rem) {
    gap: 0.5rem;
    padding: 0.8rem 1rem;
    font-size: 0.9rem;

    h2 { font-size: 1.35rem }
    dl { font-size: 0.8rem }

    @media (height < 34rem) and (orientation: landscape) {
      font-size: 0.8rem;
      line-height: 1.25;

      dd { margin: 0 }
    }
  }
}

@media (pointer: coarse) { .for-mouse { display: none } }
@media not (pointer: coarse) { .for-touch { display: none } }

/* The picnic's card. When it has more to say than there's room for, its two pictures give way. */

.comparison {
  display: grid;
  grid-template-columns: 1fr 1fr;
  gap: 0.75rem;

  figcaption {
    margin-top: 0.3rem;
    color: var(--faint-ink);
    font-size: 0.85rem;
    line-height: 1.3;
    text-align: center;
  }
  b { display: block; color: var(--ink) }

  @media (aspect-ratio < 1.15) { grid-template-columns: repeat(2, minmax(0, 16dvh)); justify-content: center }
  @media (height < 34rem) and (orientation: landscape) { .snapshot { display: none } }
}

/* A granted wish adds its stars. */
.picnic.granted {
  h2 { color: var(--leaf) }

  @media (aspect-ratio >= 1.15) and (height < 45rem) {
    &:not(:has(.next-wish)) {
      gap: 0.5rem;

      .snapshot { max-width: max(100dvh - 31rem, 4rem); margin-inline: auto }
    }
  }

  @media (aspect-ratio < 1.15) and (height < 44rem) {
    .comparison { grid-template-columns: 1fr 1fr }
    .snapshot { display: none }
  }
}

/* A pick adds a line about the next wish. The lower the window, the closer the card is packed. */
.picnic:has(.next-wish) {
  @media (aspect-ratio >= 1.15) and (height < 54rem) {
    gap: 0.4rem;
    padding-block: 1rem;

    .snapshot { max-width: max(100dvh - 34rem, 4rem); margin-inline: auto }
  }

  @media (height < 44rem) { gap: 0.25rem }

  @media (height < 34rem) and (orientation: landscape) {
    gap: 0.15rem;
    padding-block: 0.5rem;

    footer { gap: 0.25rem 0.5rem; margin-top: 0.3rem }
    footer > button { min-height: 2.25rem }
  }
}

/* An album that couldn't be saved adds a warning. */
.picnic:has(.unsaved) {
  @media (height < 50rem) { .comparison { display: none } }
}

.gain {
  position: absolute;
  inset: 1.2rem 1.5rem auto auto;
  padding: 0.1rem 0.7rem;
  border-radius: 1rem;
  background: var(--gold);
  color: var(--ink);
  font-size: 0.85em;
  font-weight: 700;
  rotate: 1deg;

  @media (width < 56rem) or (height < 34rem) { inset: 0.45rem 1rem auto auto }
}

.unsaved {
  padding: 0.3rem 0.7rem;
  border-radius: 0.6rem;
  background: #fde3da;
  color: #8f2a17;
  font-size: 0.85em;
  line-height: 1.3;
}

.next-wish {
  display: flex;
  flex-basis: 100%;
  align-items: center;
  justify-content: space-between;
  gap: 0.5rem;
  min-height: 2.5rem;
  padding: 0.25rem 0.25rem 0.25rem 0.7rem;
  border-radius: 0.8rem;
  background: var(--pale-sky);

  p { color: var(--ink); font-size: 0.9em; font-weight: 700; line-height: 1.25 }
  button { flex: none; min-height: 2rem; background: var(--paper); color: var(--ink); font-size: 0.85em }
}

.star {
  display: flex;
  color: #a39a86;

  &.lit { color: #c98a0c }
  &.lit svg { fill: var(--gold) }
}

.earnings {
  color: var(--faint-ink);
  font-size: 0.9em;
  line-height: 1.45;

  li { display: flex; align-items: center; gap: 0.5rem }
  .earned { color: var(--ink); font-weight: 700 }
}

/* The strip below the sky. The ledger takes the room that it needs, and the silhouettes give way. */

.dashboard {
  display: grid;
  grid-template-columns: repeat(2, minmax(0, 21rem)) minmax(min-content, min(32%, 21rem));
  justify-content: space-evenly;
  gap: 0.4rem 1.5rem;
  padding: 0.55rem 1.25rem;
  line-height: 1.2;
  font-variant-numeric: tabular-nums;

  section { display: flex; align-items: center; gap: 0.9rem }
  section > div { flex: 1 }
  #wish { color: var(--crayon) }
  &.agreed :is(#wish, #called) { color: var(--leaf) }
  b { display: block; font: 700 1.35rem/1.2 var(--font-heading); white-space: nowrap }
  small, ul { color: var(--faint-ink); font-size: 0.82rem; white-space: nowrap }

  @media (width < 56rem) or (height < 34rem) {
    gap: 0.3rem 0.8rem;
    padding: 0.35rem 0.75rem;

    section { gap: 0.4rem }
    b { font-size: 1.05rem }
    small, ul { font-size: 0.7rem }
  }

  @media (width < 38rem) { grid-template-columns: repeat(2, minmax(0, 1fr)) }
  @media (aspect-ratio < 1.15) { border-top: 1px solid var(--sand) }
}

.silhouette {
  min-width: 0;
  width: 5.5rem;
  height: 3.6rem;
  fill: currentColor;

  @media (width < 56rem) or (height < 34rem) { width: 2.8rem; height: 2.6rem }
}

.likeness { display: flex; align-items: center; gap: 0.5rem }

.gauge {
  flex: 1;
  height: 0.45rem;
  border-radius: 1rem;
  background: var(--sand);

  span {
    display: block;
    height: 100%;
    border-radius: inherit;
    background: currentColor;
    transition: width 0.5s linear;
  }
}

#ledger {
  p { flex: none; min-width: 3rem; text-align: center }
  ul { display: grid; grid-template-columns: auto auto; gap: 0.2rem 0.6rem }
  span {
    display: inline-block;
    min-width: 2.2rem;
    color: var(--ink);
    font-weight: 700;
    text-align: right;
  }

  @media (width < 38rem) {
    grid-column: span 2;
    justify-content: space-between;

    p { white-space: nowrap }
    b { display: inline }
    ul { display: flex; flex-wrap: wrap; justify-content: end; gap: 0 0.5rem }
    span { min-width: 0 }
  }
}

/* The gallery. */

.gallery {
  width: min(52rem, 94vw);
  max-width: none;
  background: var(--paper);
  color: var(--ink);

  header { display: flex; align-items: start; justify-content: space-between; gap: 1rem }
  h2 { font-size: 1.5rem }
  ol {
    display: grid;
    grid-template-columns: repeat(auto-fill, minmax(min(10rem, 40%), 1fr));
    gap: 0.75rem;
    margin-top: 1rem;
  }
  li { border: 2px solid var(--sand); border-radius: 0.8rem; background: white; text-align: center }
  li:first-child { border-color: var(--leaf); color: var(--leaf) }
  li p { padding-bottom: 0.3rem }
}

/* A bound book, with a stitched spine and its pages' edges. The album and the flipbook are both one. */

.bound {
  --spine: 1.75rem;
  --edges: 3px 2px 0 var(--page-edge), 6px 4px 0 var(--paper), 9px 6px 0 var(--page-edge);
  --book-shadow: 14px 20px 40px rgb(10 10 40 / 0.45);

  position: relative;
  border-left: var(--spine) solid var(--crayon);
  border-radius: 0.4rem 0.8rem 0.8rem 0.4rem;
  color: var(--faint-ink);
  box-shadow: var(--edges), var(--book-shadow);

  /* The stitches. */
  &::before {
    content: "";
    position: absolute;
    inset: 1rem auto 1rem calc(var(--spine) / -2 - 1px);
    border-left: 3px dashed var(--paper);
  }
}

/* The album. */

.album {
  --across: 4;
  --margin: 1.75rem;

  width: min(54rem, 96vw);
  max-width: none;
  max-height: 96dvh;
  padding: 0 var(--margin) 1rem;
  scroll-padding-block: 6rem 1rem;
  border: none;
  background: linear-gradient(var(--night) 5rem, var(--twilight) 65%, var(--afterglow));
  color: var(--paper);

  header {
    display: flex;
    align-items: center;
    justify-content: space-between;
    gap: 0.5rem;
    position: sticky;
    top: 0;
    z-index: 1;
    margin: 0 calc(-1 * var(--margin));
    padding: 0.8rem max(var(--margin), 1rem);
    background: var(--night);

    p { color: var(--gold) }
  }
  h2 { font-size: 1.8rem; line-height: 1.2 }
  button { background: var(--paper); color: var(--ink) }
  .unsaved { margin-bottom: 0.8rem }
  footer { display: flex; justify-content: end; margin-top: 1rem }

  ol {
    display: grid;
    grid-template-columns: repeat(var(--across), minmax(0, 1fr));
    gap: 1rem;
    margin: 0 9px 6px 0;
    padding: 1.25rem;
    background: #f5ecd8;
  }

  li {
    position: relative;
    display: flex;
    flex-direction: column;
    padding: 0.4rem;
    border-radius: 0.3rem;
    line-height: 1.25;
    text-align: center;

    p { margin-top: 0.35rem; color: inherit }
    small:not(:last-child) { margin-bottom: 0.4rem }
    button { margin-top: auto; padding-inline: 0.25rem; background: var(--pale-sky); white-space: normal }
    button:hover { background: var(--gold) }
  }
  b { font: 700 1.15rem/1.2 var(--font-heading) }
  small { display: block; color: inherit; font-size: 0.75rem }
  time { white-space: nowrap }

  .filled {
    background: white;
    box-shadow: 0 2px 6px rgb(60 40 10 / 0.3);
    rotate: -1deg;

    b { color: var(--ink) }
    &:nth-child(3n + 2) { rotate: 1.2deg }
    &:nth-child(5n) { rotate: 0.4deg }

    /* The tape that holds it in. */
    &::before {
      content: "";
      position: absolute;
      inset: -0.45rem 34% auto;
      height: 1.1rem;
      background: color-mix(in srgb, var(--gold) 75%, transparent);
      rotate: -3deg;
    }
  }
  .snapshot { border-radius: 0.15rem }

  .star-row {
    position: relative;
    display: flex;
    width: fit-content;
    margin: -0.5rem auto -0.45rem;
    padding: 0.15rem 0.5rem;
    border-radius: 1rem;
    background: white;
  }

  .vacant {
    outline: 2px dashed var(--page-edge);
    outline-offset: -2px;

    div { position: relative; aspect-ratio: 4 / 3 }
  }
  .silhouette { position: absolute; inset: 12%; width: 76%; height: 76%; color: #e0d4ba }

  @media (width < 50rem) { --across: 3 }

  @media (width < 38rem) {
    --across: 2;
    --margin: 0.6rem;

    header { font-size: 0.85rem }
    h2 { font-size: 1.35rem }
    ol { --spine: 0.9rem; gap: 0.9rem 0.6rem; padding: 1rem 0.6rem }
    b { font-size: 1rem }
  }
}

/* The flipbook. */

.book {
  display: flex;
  flex: 1;
  flex-wrap: wrap;
  place-content: safe center;
  align-items: center;
  gap: 2rem 3.5rem;
  overflow: auto;
  padding: 1.5rem;
  background: linear-gradient(var(--night), var(--twilight) 65%, var(--afterglow));
  color: var(--paper);

  @media (width < 38rem) { padding: 1.25rem 1.25rem 1.25rem 0.75rem }
}

.reader {
  flex: 0 1 37rem;
  min-width: 0;

  @media (height < 34rem) and (orientation: landscape) { flex-basis: 40% }
}

.leaf {
  padding: 1rem;
  background: var(--paper);
  box-shadow: var(--edges), 12px 8px 0 var(--paper), var(--book-shadow);
  rotate: -1deg;

  figcaption { margin-top: 0.5rem; text-align: center }
  b { display: block; color: var(--ink); font: 700 1.9rem/1.2 var(--font-heading) }
  &::before { left: -1rem }

  /* The corner that a thumb lets go of. */
  &.riffling::after {
    content: "";
    position: absolute;
    inset: auto 0 0 auto;
    width: 4rem;
    height: 4rem;
    background: linear-gradient(135deg, white, #ddd1b8 50%, var(--paper) 50%);
    box-shadow: -3px -3px 6px rgb(60 40 10 / 0.2);
    transform-origin: bottom right;
    animation: riffle 0.24s linear infinite;
  }

  @media (height < 34rem) and (orientation: landscape) { max-width: 16rem; margin-inline: auto }
}

@keyframes riffle { from { scale: 0.2 } }

.thumb {
  display: flex;
  align-items: center;
  gap: 1rem;
  margin-top: 1.75rem;
  padding: 0.4rem 1rem 0.4rem 0.4rem;
  border-radius: 1.1rem;
  background: var(--paper);
  color: var(--ink);

  button { flex: none; width: 6rem }
  input { flex: 1; min-width: 0 }
  span { min-width: 5rem; font-variant-numeric: tabular-nums; text-align: right }
}

.contents {
  display: grid;
  flex: 0 1 30rem;
  gap: 1rem;

  h2 { font-size: 2rem; line-height: 1.2 }
  p { color: inherit }
  footer { display: flex; flex-wrap: wrap; gap: 0.5rem }

  ol {
    display: grid;
    grid-template-columns: repeat(auto-fill, minmax(6rem, 1fr));
    gap: 0.5rem;
    max-height: max(50dvh, 14rem);
    overflow: auto;
    padding: 4px;
  }

  li button {
    display: block;
    width: 100%;
    padding: 0.25rem;
    border-radius: 0.8rem;
    background: var(--paper);
    color: var(--ink);
    font-size: 0.85rem;
    text-align: center;
  }
  li [aria-current="true"] { background: var(--gold) }

  @media (width < 38rem) { h2 { font-size: 1.5rem } }
  @media (height < 34rem) and (orientation: landscape) { flex-basis: 40% }
}
