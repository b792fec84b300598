@import "stet/look";

@palette { color: #0b8be0 }

/* These are the inks of src/art/inks.stet. The dark is pink printed over blue. */
:root {
  --paper: #fbf5e4;
  --water: #e3eae1;
  --pink: #ff4fa7;
  --blue: #0b8be0;
  --yellow: #ffdf2b;
  --dark: #0b2983;
  --font-sans: "Trebuchet MS", "Avenir Next", "DejaVu Sans", sans-serif;
  background: var(--paper);
}

.pink { --ink: var(--pink); --pale-ink: #ff9acb; }
.blue { --ink: var(--blue); --pale-ink: #7cc6f5; }
.yellow { --ink: var(--yellow); --pale-ink: var(--yellow); }

/* Text is sized by the window, so that it keeps its place in the picture. */
main {
  /* How far up the window the pads reach. */
  --pads-top: 5.5em;
  position: fixed;
  inset: 0;
  background: var(--water);
  color: var(--dark);
  font-size: max(11px, min(1.25vw, 2dvh));
  line-height: 1.35;
  outline: none;
  user-select: none;
  -webkit-user-select: none;
}

main.demo { overflow: hidden auto; }
canvas { display: block; width: 100%; height: 100%; }
h1, h2, p, dl, dd { margin: 0; color: inherit; font-size: 1em; }

/* Lettering and buttons */

.lettering {
  display: block;
  height: 2em;
  max-width: 100%;
  overflow: visible;
  fill: none;
  stroke-width: 2.1;
  stroke-linecap: round;
  stroke-linejoin: round;
}
.lettering g { stroke: var(--ink); mix-blend-mode: multiply; }
.lettering .pink { translate: -0.4px -0.3px; }

button {
  height: auto;
  min-height: 0;
  padding: 0.65em 1.1em;
  border: 0.17em solid var(--dark);
  border-radius: 0.7em 0.5em 0.8em 0.45em;
  background: var(--pale-ink, var(--paper));
  box-shadow: 0.25em 0.25em 0 var(--dark);
  color: var(--dark);
  font-size: 1.1em;
  font-weight: 700;
}
button:hover { rotate: -1deg; }
button:active { translate: 0.15em 0.15em; box-shadow: 0.1em 0.1em 0 var(--dark); }
button:focus-visible { outline: 0.14em dashed var(--dark); outline-offset: 0.35em; }

.choices { display: flex; flex-wrap: wrap; gap: 1em; margin-top: 1.2em; }
.one-row { gap: 0.7em; }
.one-row button { flex: auto; padding-inline: 0.3em; }
.tools { position: absolute; top: 1em; right: 1.2em; display: flex; gap: 0.8em; }
.tools button { padding: max(0.5em, 8px); }

/* Menus */

.poster { position: absolute; top: 7%; left: max(1em, 50% - 38em); width: min(23em, 30vw); }
.poster .lettering { width: 100%; height: auto; stroke-width: 2.4; }
.poster .lettering .pink { translate: -0.7px -0.5px; }
.poster p { margin-top: 0.5em; font-weight: 700; text-align: center; }
.poster .choices { flex-direction: column; margin-inline: 10%; }
.poster .opponents { gap: 0.7em; }

.leaflet, dialog {
  width: 21em;
  padding: 1.2em 1.3em 1.4em;
  border: 0.17em solid var(--dark);
  border-radius: 0.4em;
  background: var(--paper);
  box-shadow: 0.4em 0.4em 0 var(--pink);
  color: var(--dark);
}
.leaflet { position: absolute; top: max(10%, 4.6em); right: max(1em, 50% - 38.5em); rotate: 1.2deg; }

/* The pause menu stays above the pads, where thumbs are still at work as it opens. */
dialog {
  inset-block: 0.4em calc(var(--pads-top) + 0.6em);
  width: 28em;
  max-height: calc(100% - var(--pads-top) - 1em);
  font-size: inherit;
}
dialog::backdrop { background: rgb(11 41 131 / 45%); backdrop-filter: none; }

.instructions { display: block; font-size: 0.92em; }
.instructions dt {
  display: flex;
  align-items: center;
  gap: 0.3em;
  margin: 0.75em 0 0.15em;
  color: inherit;
  font-size: 1.1em;
  font-weight: 700;
}
kbd {
  min-width: 1.7em;
  padding: 0;
  border: 0.13em solid var(--dark);
  background: var(--pale-ink);
  color: inherit;
  font: inherit;
  font-size: 0.85em;
  text-align: center;
}
kbd:first-of-type { margin-left: auto; }
.score { margin: 0.3em 0; font-size: 1.6em; font-weight: 700; }
.venue { margin-top: 0.5em; }
.picker { font-weight: 700; }
dialog .picker { margin-top: 0.5em; }

.springs { display: grid; gap: 0.8em; margin: 0.7em 0 1.1em; }
.springs button { display: block; padding: 0.4em 0.7em; line-height: 1.25; text-align: left; white-space: normal; }
.springs small { display: block; color: inherit; font-size: 0.8em; font-weight: 400; }

.celebration { width: 24em; rotate: none; box-shadow: 0.4em 0.4em 0 var(--yellow), 0.8em 0.8em 0 var(--pink); }
.finishes { margin: 0; padding: 0; list-style: none; }
.finishes li { display: flex; justify-content: space-between; margin: 0.2em 0; padding: 0.1em 0.6em; background: var(--pale-ink); }
.finishes svg { display: inline; margin-right: 0.35em; vertical-align: -0.15em; }

/* In a wide window, the worms' words are in the picture. */
.heckle { display: none; }

/* The players' panels, which lie on the bedrock if there's room */

.panels {
  position: absolute;
  inset: auto 0 0;
  display: flex;
  justify-content: space-between;
  padding-inline: max(0em, 50% - 40em);
}
.panel {
  display: flex;
  align-items: center;
  gap: 1.4em;
  padding: 0.5em 1.6em 0.8em;
  color: var(--paper);
}
.panel.pink { flex-direction: row-reverse; }
.panel.blue { text-align: right; }
.figures { font-variant-numeric: tabular-nums; white-space: nowrap; }
.figures h2 { color: var(--pale-ink); font-size: 1.4em; font-weight: 700; }
.figures small { color: inherit; font-size: 0.6em; }
.activity { color: var(--yellow); font-weight: 700; }
.lunches svg { display: inline; margin-right: 0.35em; vertical-align: -0.15em; }

.pads { display: flex; gap: 0.5em; touch-action: none; }
button.pad {
  display: grid;
  place-content: center;
  gap: 0;
  width: max(3.7em, 52px);
  height: max(3.9em, 52px);
  padding: 0;
  border: none;
  box-shadow: 0 0.3em 0 var(--ink);
  line-height: 1.15;
  rotate: none;
  translate: none;
  transition: none;
}
.pad b { font-size: 1.5em; }
.pad small { color: inherit; font-size: 0.75em; }
.pad:disabled { opacity: 0.55; }
button.pad[aria-pressed="true"] { background: var(--yellow); box-shadow: none; translate: 0 0.3em; }

/* Where there's little room for the result, "Quit" goes beside the score. */
@media (max-height: 540px), (max-aspect-ratio: 6 / 5) {
  .result { padding: 0.8em 1em 1em; rotate: none; }
  .score { margin: 0.1em 0; font-size: 1.3em; }
  .race-over { display: grid; grid-template-columns: 1fr auto; column-gap: 0.5em; }
  .race-over h2, .springs { grid-column: 1 / 3; }
  .quit { grid-area: 2 / 2 / 4; align-self: center; }
  .springs { gap: 0.6em; margin-bottom: 0; }
}

/* In a low window, the pause menu is wider and tighter. */
@media (max-height: 540px) {
  dialog { width: 40em; padding-block: 0.6em 1em; }
  dialog .instructions dt { margin: 0.3em 0 0; }
  dialog .venue { margin-top: 0.1em; }
  dialog .choices { margin-top: 0.6em; }
}

/* In a low window on its side, the result and the choice of springs spread sideways. */
@media (max-height: 540px) and (min-aspect-ratio: 6 / 5) {
  .result { top: 5.2em; right: 1.2em; }
  .race-over { width: 35em; }
  .springs { grid-auto-flow: column; grid-auto-columns: 1fr; }
  .celebration { width: 27em; }
  .finishes { columns: 2; }
  .finishes li { margin-top: 0; break-inside: avoid; }
  .celebration .choices { margin-top: 0.6em; }
}

/* The panels are low enough to lie under the deepest rubble, even where the Ruins is drawn small. */
@media (min-aspect-ratio: 6 / 5) {
  .panel { padding-block: 0 0.5em; }
  .figures { line-height: 1.15; }
  .figures h2 { line-height: 1; }
}

/* In a small window the text stops shrinking and outgrows the bedrock, so the race goes above it. */
@media (max-height: 540px) and (min-aspect-ratio: 6 / 5), (max-width: 880px) and (min-aspect-ratio: 6 / 5) {
  main:not(.demo) { display: flex; flex-direction: column; }
  main:not(.demo) canvas { flex: 1 1 0; min-height: 0; }
  .panels { position: static; padding-top: 0.3em; background: var(--dark); }
}

/* A small phone on its side has only just room for both panels. */
@media (max-width: 660px) and (min-aspect-ratio: 6 / 5) {
  main { --pads-top: 4.8em; }
  .panel { gap: 0.5em; padding-inline: 0.5em; }
  .figures h2 { font-size: 1.15em; }
  .pads { gap: 0.3em; }
  button.pad { width: 44px; height: 44px; }
}

/* An upright window has no room beside the race, so everything else goes above or below it. */
@media (max-aspect-ratio: 6 / 5) {
  main {
    --pads-top: 6.5em;
    display: flex;
    flex-direction: column;
    font-size: clamp(12px, min(3.4vw, 2.4dvh), 17px);
  }
  canvas { flex: 1 1 0; min-height: 0; }

  .demo canvas { flex: 1 0 56dvh; }
  .poster { position: static; order: -1; width: auto; margin: 1em auto 1.4em; }
  .poster h1 { width: 15em; margin: auto; }
  .poster .choices { flex-direction: row; justify-content: center; margin-inline: 0; }
  .poster button { font-size: 1em; }
  .poster .opponents button { padding-inline: 0.8em; }
  .leaflet { position: static; width: min(92%, 34em); margin: -0.5em auto 1.5em; }
  .result { position: absolute; inset: auto 0 12em; width: 24em; }

  .heckle {
    display: block;
    height: 1.7em;
    background: var(--dark);
    color: var(--paper);
    font-style: italic;
    line-height: 2;
    text-align: center;
  }
  .panels { position: static; gap: 1.4em; padding: 0.3em 0.6em 0.6em; background: var(--dark); }
  .panel, .panel.pink { flex: 1; flex-direction: column; align-items: stretch; gap: 0.6em; padding-inline: 0; }
  button.pad { flex: 1; width: auto; height: 4.6em; }
}

/* A high-contrast theme takes away the paper that the inks are printed on. The title may be over
   the picture, so each line brings the theme's own background. */
@media (forced-colors: active) {
  .lettering { background: Canvas; }
  .lettering g { stroke: CanvasText; mix-blend-mode: normal; }
  .lettering .pink { display: none; }
}
