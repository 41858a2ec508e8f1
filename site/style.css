@import "stet/look";

@palette { color: #b8401f; gray: warm }

:root {
  --paper: #fff6dc;
  --straw: #f4e4b6;
  --edge: #dfc98f;
  --ink: #3a2616;
  --faded-ink: #735a3e;
  --leaf: #2f6524;
  --gold: #ffc933;
  --dark-gold: #b07c12;
  --radius: 12px;
  --font-heading: "Iowan Old Style", Georgia, "DejaVu Serif", serif;
}

/* The frame */

main {
  display: grid;
  grid-template: minmax(0, 1fr) / 24rem minmax(0, 1fr);
  height: 100dvh;
  background: #a7b559;
  color: var(--ink);
}

canvas { display: block; width: 100%; height: 100%; touch-action: manipulation }

.panel {
  z-index: 1;
  display: flex;
  flex-direction: column;
  gap: 1.1rem;
  padding: 1.5rem;
  overflow-y: auto;
  background: var(--paper);
  box-shadow: 0 0 1.5rem rgb(45 30 10 / 0.35);
}

.panel > * { flex: none; margin: 0 }
.panel ul { padding: 0; list-style: none }
.panel li { margin: 0 }
.panel header { display: flex; flex-wrap: wrap; align-items: start; gap: 0.7rem }
header hgroup { order: 1; flex: 1 1 100% }
header button { flex: none }
header button:not(.go-back) { margin-left: auto }

h1 { color: var(--leaf); font-size: 1.7rem; font-weight: 700; line-height: 1.05 }
.phase-choosing h1 { font-size: 2.9rem }
hgroup p { margin-top: 0.4rem; color: var(--faded-ink); font-size: 1rem }

button { touch-action: manipulation; user-select: none }
button:not(.primary, .skip) { background: var(--straw); color: var(--ink) }
button:not(.primary, .skip):is(:hover, [aria-pressed="true"]) { background: var(--edge) }
button kbd { border-color: rgb(58 38 22 / 0.3); color: inherit; font-size: 0.75rem }
button.big { min-height: 3.4rem; font-size: 1.15rem; font-weight: 700 }

.token {
  width: 1.6rem;
  aspect-ratio: 1;
  border: 2px solid var(--dark-gold);
  border-radius: 50%;
  background: radial-gradient(circle, #ffe488 42%, #e3a91c 46%, var(--gold) 56%);
}

/* The menu */

.primer { display: grid; gap: 0.5rem }
.primer li { display: grid; grid-template-columns: 2.2rem 1fr; gap: 0.7rem; align-items: center }
.primer .token { justify-self: center; width: 1.3rem }

.strip {
  height: 0.65rem;
  border: 1.5px solid var(--ink);
  border-radius: 1rem;
  background: radial-gradient(circle, #3f7a2a 1.5px, transparent 2px) 0 0 / 25% 100% #b5dd7c;
}

.strip.gold { background-color: var(--gold) }

.fields { display: grid; gap: 0.3rem }

.fields button {
  display: flex;
  justify-content: start;
  align-items: baseline;
  gap: 0.6rem;
  width: 100%;
  padding: 0.5rem 0.8rem;
  border-radius: 10px;
}

.fields small { color: var(--faded-ink) }

#number-box {
  display: grid;
  grid-template-columns: minmax(0, 1fr) auto;
  gap: 0.3rem 0.5rem;
  scroll-margin: 0.5rem;
}

/* A phone zooms in on a box whose text is any smaller, and stays zoomed for the round. */
#number-box input { width: 100%; font-size: 1rem }
#number-box :is(input, button) { align-self: end; height: 2.5rem }
#number-refusal { grid-column: 1 / -1; margin: 0; color: #a02c10; font-weight: 700 }

.switches { display: flex; justify-content: center; gap: 1.5rem; width: 100%; padding-top: 0.3rem }

/* A round */

.purse {
  display: flex;
  align-items: center;
  gap: 0.25rem;
  height: 3.2rem;
  padding: 0 1rem;
  border-radius: var(--radius);
  background: var(--ink);
  color: var(--paper);
}

.purse strong { margin-right: auto; padding-right: 0.4rem; font-size: 1.15rem; white-space: nowrap }

@media (prefers-reduced-motion: no-preference) {
  .purse .token { animation: drop-in 0.5s ease-out }
}

@keyframes drop-in { from { scale: 2.2; opacity: 0 } }

.panel .controls { display: flex; flex-wrap: wrap; gap: 0.5rem; margin-top: auto }
.controls button { flex: 1 1 auto; min-height: 2.7rem }
.controls .big { flex-basis: 100%; min-height: 3.8rem }
.controls .hurry { touch-action: none }

.skip { border: 2px solid var(--dark-gold); background: var(--straw); color: var(--ink) }
.skip.ready { background: var(--gold) }

.tone-calm { --tone: var(--straw); --tone-text: var(--ink) }
.tone-good { --tone: #d5e9b3; --tone-text: #234d1a }
.tone-urgent { --tone: var(--gold); --tone-text: var(--ink) }
.tone-bad { --tone: #4a4066; --tone-text: white }

.remark {
  align-content: center;
  min-height: 5.6rem;
  padding: 0.5rem 1rem;
  border-radius: var(--radius);
  background: var(--tone);
  color: var(--tone-text);
  font-size: 1.05rem;
  line-height: 1.35;
}

.panel .roster { display: grid; flex: 0 1 auto; gap: 0.3rem; overflow-y: auto }
.roster li { display: flex; align-items: center; gap: 0.6rem }

.roster small {
  margin-left: auto;
  padding: 0.1rem 0.6rem;
  border-radius: 1rem;
  background: var(--tone);
  color: var(--tone-text);
}

.balloon {
  width: 1.6rem;
  border-radius: 50% 50% 50% 50% / 45% 45% 55% 55%;
  color: white;
  font-weight: 700;
  line-height: 1.8rem;
  text-align: center;
}

/* Results */

.rating { display: flex; align-self: center; margin-left: auto }
.star svg { display: block; width: 1.15rem; height: 1.15rem; color: #bfa66c }
.star.earned svg { color: var(--dark-gold); fill: var(--gold) }

.rosette svg { display: block; width: 1.3rem; height: 1.3rem; color: #1b4f9c; fill: #8fbcf5 }
.fields .rosette { align-self: center; margin: 0 -0.45rem 0 auto }
.rosette + .rating { margin-left: 0 }
.prize { display: flex; justify-content: center; align-items: center; gap: 0.3rem; font-weight: 700 }

.goals {
  display: flex;
  justify-content: space-around;
  padding: 0.9rem 0.5rem;
  border-radius: var(--radius);
  background: var(--ink);
}

.goals div { display: grid; justify-items: center; gap: 0.3rem }
.goals .star svg { width: 2.6rem; height: 2.6rem; stroke-width: 1 }
.goals small { color: var(--paper) }
.controls .save { flex-basis: 100%; font-weight: 700 }

/* Small screens

   Each block is for some of the screens of the block around it, and adds to that. Sizes are in
   pixels, and a screen is upright if it's no wider than it's high.

   Screen                        Panel                        Roster
   upright, up to 860 wide       compact, below the field     only when looking back
   any other, over 790 high      on the left, 384 wide        always
              721 to 790 high    the same, with less space    always
              521 to 720 high    compact, 384 wide            always
              370 to 520 high    compact, 304 wide            only when looking back
              under 370 high     tighter, 304 to 512 wide     only when looking back */

/* A touch screen has no keys to show, and a narrow one has no room for them. */
@media (hover: none), (max-width: 440px) { button kbd.shortcut { display: none } }

/* This keeps a roster of eight whole on a laptop. */
@media (720px < height <= 790px) and (orientation: landscape) {
  .panel { gap: 0.6rem; padding-block: 0.8rem }
}

/* Compact, for a small laptop or a phone. The header has one line, the words are smaller, and
   buttons share their lines. */
@media (max-height: 720px), (max-width: 860px) and (orientation: portrait) {
  .panel { gap: 0.55rem; padding: 0.8rem 1rem }
  .panel header { flex-wrap: nowrap; align-items: center; min-height: 2.5rem }
  header hgroup { order: 0 }
  header hgroup p { margin: 0 }
  .go-back kbd.shortcut { display: none }
  h1 { font-size: 1.05rem }
  .phase-choosing h1 { font-size: 1.9rem }
  hgroup p, .remark { font-size: 0.9rem }
  .purse { height: 2.2rem }
  .purse strong { font-size: 1rem }
  .purse .token { width: 1.25rem }
  .remark { min-height: 3.5rem }
  .controls .big { min-height: 3.2rem }
  .phase-over .controls :is(.big, .save) { flex-basis: 45% }
  .phase-over .controls .big { font-size: 0.95rem }
  .phase-looking_back .controls button { flex-basis: auto; min-height: 2.7rem; padding-inline: 0.5rem }
  .phase-looking_back .controls .big { flex-basis: 9.2rem; font-size: 0.9rem }
  .goals { padding: 0.4rem }
  .goals .star svg { width: 1.6rem; height: 1.6rem }

  /* Skip may share a line with Hurry, except on the shortest screens while both show their keys. */
  @media not all and (max-height: 369px) and (orientation: landscape) and (hover: hover) {
    .controls .skip { flex-basis: 45% }
  }

  /* A phone, either way up, has no room for the roster, and the field shows the same. Looking back
     needs only one line of buttons, which leaves room for a roster of letters. */
  @media (orientation: portrait), (max-height: 520px) {
    main:not(.phase-looking_back) .roster { display: none }

    .panel .roster {
      flex: none;
      grid-template-columns: repeat(auto-fill, minmax(5rem, 1fr));
      gap: 0.15rem;
    }

    .roster li { position: relative; gap: 0.1rem }
    .roster strong { position: absolute; width: 1px; height: 1px; overflow: hidden; opacity: 0 }
    .roster small { margin: 0; padding: 0 0.2rem; font-size: 0.68rem; white-space: nowrap }
    .balloon { flex: none; width: 1rem; font-size: 0.68rem; line-height: 1.15rem }

    /* Upright, the panel is below the field. */
    @media (orientation: portrait) {
      main { grid-template: minmax(0, 1fr) auto / minmax(0, 1fr) }
      .panel { grid-row: 2; max-height: 52dvh }
    }

    /* On its side, the panel is narrower. */
    @media (orientation: landscape) {
      main { grid-template-columns: 19rem minmax(0, 1fr) }

      /* Under a browser's bars there's less height still. The field then needs little width, so the
         panel takes the rest, and its words need fewer lines. Buttons keep their height. */
      @media (max-height: 369px) {
        main:not(.phase-choosing) {
          grid-template-columns: clamp(19rem, 100vw - 100dvh, 32rem) minmax(0, 1fr);
        }

        main:not(.phase-choosing) .panel { gap: 0.25rem; padding-block: 0.4rem }
        .purse { height: 1.9rem }
        .remark { min-height: 2.9rem; padding-block: 0.2rem }
      }
    }
  }
}
