@import "stet/look";

@palette { color: #0b8be0 }

/* These are the inks of src/art/inks.stet. The dark is pink printed over blue. */
:root {
  --paper: #fbf5e4;
  --water: #e3eae1;
  --pink: #ff4fa7;
  --blue: #0b8be0;
  --yellow: #ffdf2b;
  --dark: #0b2983;
  --font-sans: "Trebuchet MS", "Avenir Next", "DejaVu Sans", sans-serif;
  background: var(--paper);
}

.pink { --ink: var(--pink); --pale-ink: #ff9acb; }
.blue { --ink: var(--blue); --pale-ink: #7cc6f5; }
.yellow { --ink: var(--yellow); --pale-ink: var(--yellow); }

/* The race is above the panels, and has whatever height they leave. Text is sized by the window, so
   that it keeps its place in the picture. */
main {
  /* The pads' height, and the rest of the strip along the bottom that the pause menu leaves to them.
     That has to cover the panel's padding, and a pad's least height where the text is small. */
  --pad-height: 4.29em;
  --pad-clearance: 1.21em;
  --pads-top: calc(var(--pad-height) + var(--pad-clearance));
  position: fixed;
  inset: 0;
  display: flex;
  flex-direction: column;
  background: var(--water);
  color: var(--dark);
  font-size: max(11px, min(1.25vw, 2dvh));
  line-height: 1.35;
  outline: none;
  user-select: none;
  -webkit-user-select: none;
}

main.demo { overflow: hidden auto; }
canvas { display: block; flex: 1 1 0; width: 100%; height: 100%; min-height: 0; }
h1, h2, p, dl, dd { margin: 0; color: inherit; font-size: 1em; }

/* Lettering and buttons */

.lettering {
  display: block;
  height: 2em;
  max-width: 100%;
  overflow: visible;
  fill: none;
  stroke-width: 2.1;
  stroke-linecap: round;
  stroke-linejoin: round;
}
.lettering g { stroke: var(--ink); mix-blend-mode: multiply; }
.lettering .pink { translate: -0.4px -0.3px; }

button {
  height: auto;
  min-height: 0;
  padding: 0.65em 1.1em;
  border: 0.17em solid var(--dark);
  border-radius: 0.7em 0.5em 0.8em 0.45em;
  background: var(--pale-ink, var(--paper));
  box-shadow: 0.25em 0.25em 0 var(--dark);
  color: var(--dark);
  font-size: 1.1em;
  font-weight: 700;
}
button:hover { rotate: -1deg; }
button:active { translate: 0.15em 0.15em; box-shadow: 0.1em 0.1em 0 var(--dark); }
button:focus-visible { outline: 0.14em dashed var(--dark); outline-offset: 0.35em; }

.choices { display: flex; flex-wrap: wrap; gap: 1em; margin-top: 1.2em; }
.one-row { gap: 0.7em; }
.one-row button { flex: auto; padding-inline: 0.3em; }
.tools { position: absolute; top: 1em; right: 1.2em; display: flex; gap: 0.8em; }
.tools button { padding: max(0.5em, 8px); }

/* Menus */

.poster { position: absolute; top: 7%; left: max(1em, 50% - 38em); width: min(23em, 30vw); }
.poster .lettering { width: 100%; height: auto; stroke-width: 2.4; }
.poster .lettering .pink { translate: -0.7px -0.5px; }
.poster p { margin-top: 0.5em; font-weight: 700; text-align: center; }
.poster .choices { flex-direction: column; margin-inline: 10%; }
.poster .opponents { gap: 0.7em; }

.leaflet, dialog {
  width: 21em;
  padding: 1.2em 1.3em 1.4em;
  border: 0.17em solid var(--dark);
  border-radius: 0.4em;
  background: var(--paper);
  box-shadow: 0.4em 0.4em 0 var(--pink);
  color: var(--dark);
}
.leaflet { position: absolute; top: max(10%, 4.6em); right: max(1em, 50% - 38.5em); rotate: 1.2deg; }

/* The pause menu stays above the pads, where thumbs are still at work as it opens. */
dialog {
  inset-block: 0.4em calc(var(--pads-top) + 0.6em);
  width: 28em;
  max-height: calc(100% - var(--pads-top) - 1em);
  font-size: inherit;
}
dialog::backdrop { background: rgb(11 41 131 / 45%); backdrop-filter: none; }

.instructions { display: block; font-size: 0.92em; }
.instructions dt {
  display: flex;
  align-items: center;
  gap: 0.3em;
  margin: 0.75em 0 0.15em;
  color: inherit;
  font-size: 1.1em;
  font-weight: 700;
}
kbd {
  min-width: 1.7em;
  padding: 0;
  border: 0.13em solid var(--dark);
  background: var(--pale-ink);
  color: inherit;
  font: inherit;
  font-size: 0.85em;
  text-align: center;
}
kbd:first-of-type { margin-left: auto; }
.venue { margin-top: 0.5em; }
.picker { font-weight: 700; }
dialog .picker { margin-top: 0.5em; }

/* A result is compact, with "Quit" beside the score. */
.result { padding: 0.8em 1em 1em; rotate: none; }
.score { margin: 0.1em 0; font-size: 1.3em; font-weight: 700; }
.race-over { display: grid; grid-template-columns: 1fr auto; column-gap: 0.5em; }
.race-over h2, .springs { grid-column: 1 / 3; }
.quit { grid-area: 2 / 2 / 4; align-self: center; }

.springs { display: grid; gap: 0.6em; margin: 0.7em 0 0; }
.springs button { display: block; padding: 0.4em 0.7em; line-height: 1.25; text-align: left; white-space: normal; }
.springs small { display: block; color: inherit; font-size: 0.8em; font-weight: 400; }

.celebration { width: 24em; box-shadow: 0.4em 0.4em 0 var(--yellow), 0.8em 0.8em 0 var(--pink); }
.finishes { margin: 0; padding: 0; list-style: none; }
.finishes li { display: flex; justify-content: space-between; margin: 0.2em 0; padding: 0.1em 0.6em; background: var(--pale-ink); }
.finishes svg { display: inline; margin-right: 0.35em; vertical-align: -0.15em; }

/* In a wide window, the worms' words are in the picture. */
.heckle { display: none; }

/* The players' panels */

.panels {
  display: flex;
  justify-content: space-between;
  padding: 0.3em max(0em, 50% - 40em) 0;
  background: var(--dark);
}
.panel {
  display: flex;
  align-items: center;
  gap: 1.4em;
  padding: 0.5em 1.6em 0.8em;
  color: var(--paper);
}
.panel.pink { flex-direction: row-reverse; }
.panel.blue { text-align: right; }
.figures { font-variant-numeric: tabular-nums; white-space: nowrap; }
.figures h2 { color: var(--pale-ink); font-size: 1.4em; font-weight: 700; }
.figures small { color: inherit; font-size: 0.6em; }
.activity { color: var(--yellow); font-weight: 700; }
.lunches svg { display: inline; margin-right: 0.35em; vertical-align: -0.15em; }

.pads { display: flex; gap: 0.5em; height: var(--pad-height); min-height: 52px; touch-action: none; }
button.pad {
  display: grid;
  place-content: center;
  gap: 0;
  width: max(3.7em, 52px);
  padding: 0;
  border: none;
  box-shadow: 0 0.3em 0 var(--ink);
  line-height: 1.15;
  rotate: none;
  translate: none;
  transition: none;
}
.pad b { font-size: 1.5em; }
.pad small { color: inherit; font-size: 0.75em; }
.pad:disabled { opacity: 0.55; }
button.pad[aria-pressed="true"] { background: var(--yellow); box-shadow: none; translate: 0 0.3em; }

/* Windows

   A window is upright or wide, and gets the rules above and then the block for its shape.

   Window                         Panels                    Result
   upright                        below the race, stacked   compact, above the panels
   wide, up to 540 high           below the race            spread sideways
   wide and tall, up to 880 wide  below the race            roomy
   wide and tall, over 880 wide   on the bedrock            roomy

   Besides that, a wide window has smaller pads if it's up to 660 wide, and a window of either shape
   has a tighter pause menu if it's up to 540 high.

   Only a window of exactly 6 by 5 has both shapes. It's never roomy or on the bedrock, and where the
   two blocks disagree the upright one wins, so keep that one last. */

/* Low, of either shape: the pause menu is wider and tighter. */
@media (height <= 540px) {
  dialog { width: 40em; padding-block: 0.6em 1em; }
  dialog .instructions dt { margin: 0.3em 0 0; }
  dialog .venue { margin-top: 0.1em; }
  dialog .choices { margin-top: 0.6em; }
}

/* Wide */
@media (aspect-ratio >= 6 / 5) {
  /* The panels are low enough to lie under the deepest rubble, even where the Ruins is drawn small. */
  .panel { padding-block: 0 0.5em; }
  .figures { line-height: 1.15; }
  .figures h2 { line-height: 1; }

  /* Low: the result and the choice of springs spread sideways. */
  @media (height <= 540px) {
    .result { top: 5.2em; right: 1.2em; }
    .race-over { width: 35em; }
    .springs { grid-auto-flow: column; grid-auto-columns: 1fr; }
    .celebration { width: 27em; }
    .finishes { columns: 2; }
    .finishes li { margin-top: 0; break-inside: avoid; }
    .celebration .choices { margin-top: 0.6em; }
  }

  /* Tall: the result has room to look like the title's leaflet. */
  @media (height > 540px) and (aspect-ratio > 6 / 5) {
    .result { padding: 1.2em 1.3em 1.4em; }
    .score { margin: 0.3em 0; font-size: 1.6em; }
    .race-over { display: block; rotate: 1.2deg; }
    .springs { gap: 0.8em; margin-bottom: 1.1em; }

    /* In a smaller window the text has stopped shrinking, and would outgrow the bedrock. */
    @media (width > 880px) {
      .panels { position: absolute; inset: auto 0 0; padding-top: 0; background: none; }
    }
  }

  /* A small phone on its side has only just room for both panels. */
  @media (width <= 660px) {
    main { --pad-height: 44px; --pad-clearance: 0.8em; }
    .panel { gap: 0.5em; padding-inline: 0.5em; }
    .figures h2 { font-size: 1.15em; }
    .pads { gap: 0.3em; min-height: 0; }
    button.pad { width: var(--pad-height); }
  }
}

/* Upright: there's no room beside the race, so everything else goes above or below it. */
@media (aspect-ratio <= 6 / 5) {
  main {
    --pad-height: 5.06em;
    --pad-clearance: 1.44em;
    font-size: clamp(12px, min(3.4vw, 2.4dvh), 17px);
  }

  .demo canvas { flex: 1 0 56dvh; }
  .poster { position: static; order: -1; width: auto; margin: 1em auto 1.4em; }
  .poster h1 { width: 15em; margin: auto; }
  .poster .choices { flex-direction: row; justify-content: center; margin-inline: 0; }
  .poster button { font-size: 1em; }
  .poster .opponents button { padding-inline: 0.8em; }
  .leaflet { position: static; width: min(92%, 34em); margin: -0.5em auto 1.5em; }
  .result { position: absolute; inset: auto 0 12em; width: 24em; }

  .heckle {
    display: block;
    height: 1.7em;
    background: var(--dark);
    color: var(--paper);
    font-style: italic;
    line-height: 2;
    text-align: center;
  }
  .panels { gap: 1.4em; padding-inline: 0.6em; padding-bottom: 0.6em; }
  .panel, .panel.pink { flex: 1; flex-direction: column; align-items: stretch; gap: 0.6em; padding-inline: 0; }
  button.pad { flex: 1; width: auto; }
}

/* A high-contrast theme takes away the paper that the inks are printed on. The title may be over
   the picture, so each line brings the theme's own background. */
@media (forced-colors: active) {
  .lettering { background: Canvas; }
  .lettering g { stroke: CanvasText; mix-blend-mode: normal; }
  .lettering .pink { display: none; }
}
