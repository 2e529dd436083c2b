@import "stet/look";

@palette { color: #2f7d52; gray: warm }

:root {
  --font-sans: ui-rounded, "Trebuchet MS", system-ui, sans-serif;
  --font-heading: var(--font-sans);
  --radius: 12px;
}

.game { display: grid; grid-template: auto minmax(0, 1fr) auto / minmax(0, 1fr); height: 100dvh; }

/* ---- The bars ---- */

/* The bars' text and buttons are measured in --unit, which follows a larger default font only as
   far as the screen has room: 16 pixels for every 320. The gap between digested words and their
   fade are in rem, since that list is clipped and can't push anything off the screen. */
.bar {
  --unit: min(1rem, max(16px, 5vmin));
  --button: calc(2 * var(--unit));
  display: flex;
  align-items: center;
  gap: calc(0.5 * var(--unit)) var(--unit);
  padding: calc(0.45 * var(--unit)) var(--unit);
  font-size: calc(0.875 * var(--unit));
}
.bar button { min-height: var(--button); font-size: inherit; }
.bar button.icon { width: var(--button); }
.bar svg { font-size: inherit; }
.bar .ghost[aria-pressed]:not(:hover) { background: none; }
.bar h1 { margin: 0; font-size: calc(1.25 * var(--unit)); white-space: nowrap; }
#meals { flex: 0 1 auto; min-width: 0; }
#meals .name { overflow: hidden; text-overflow: ellipsis; }

.tally { display: flex; gap: calc(1.25 * var(--unit)); margin: 0; white-space: nowrap; }
.tally dt { font-size: calc(0.72 * var(--unit)); color: var(--muted-foreground); }
.tally dd { margin: 0; font-size: calc(1.35 * var(--unit)); font-weight: bold; line-height: 1.1; font-variant-numeric: tabular-nums; }
.tally small { font-size: calc(0.8 * var(--unit)); font-weight: normal; }

.digested {
  display: flex;
  flex: 1;
  gap: 0.3rem;
  min-width: 0;
  margin: 0;
  padding: 0;
  overflow: hidden;
  list-style: none;
  mask-image: linear-gradient(to left, transparent, #000 3rem);
}
.digested li { margin: 0; padding: calc(0.15 * var(--unit)) calc(0.5 * var(--unit)); font-size: calc(0.85 * var(--unit)); font-weight: bold; color: #4a3200; background: #ffe873; border-radius: 8px; }

/* A finger needs larger buttons. */
@media (pointer: coarse) {
  .bar { --button: calc(2.75 * var(--unit)); font-size: var(--unit); }
}

/* On a small screen the bars close up. */
@media (max-width: 44rem) {
  .bar { gap: calc(0.35 * var(--unit)); padding-inline: calc(0.6 * var(--unit)); }
  .bar h1 { font-size: calc(0.8 * var(--unit)); line-height: 1.1; white-space: normal; width: min-content; min-width: calc(5.8 * var(--unit)); }
  footer.bar button { min-width: calc(2.75 * var(--unit)); min-height: calc(2.75 * var(--unit)); }
  header.bar .ghost { padding-inline: calc(0.5 * var(--unit)); }
  #meals { padding-inline: calc(0.5 * var(--unit)); }
  .tally { gap: calc(0.8 * var(--unit)); }
  .digested { mask-image: linear-gradient(to left, transparent, #000 1rem); }

  /* The buttons keep their words only for a screen reader. */
  .bar button span:not(.name) { position: absolute; width: 1px; height: 1px; overflow: hidden; clip-path: inset(50%); }
}

@media (max-width: 30rem) {
  .digested { opacity: 0; }

  /* A long score puts its goal on a second line, and doesn't push the buttons off the screen. */
  .tally { gap: calc(0.6 * var(--unit)); }
  .tally dd:has(#goal) { display: flex; flex-wrap: wrap; align-items: baseline; column-gap: calc(0.25 * var(--unit)); }
}

/* There's no room for a third figure, so the coughs go on a line under what's waiting. */
@media (max-width: 24rem) {
  .tally:has(.coughs) { display: grid; row-gap: 0; }
  .tally:has(.coughs) > :first-child { grid-row: 1 / 3; }
  .tally .coughs { display: flex; grid-column: 2; align-items: baseline; gap: calc(0.25 * var(--unit)); }
  .tally .coughs dt, .tally .coughs dd { line-height: 1; }
  .tally .coughs dd { font-size: calc(0.9 * var(--unit)); }
}

@media (max-height: 30rem) {
  .bar { padding-block: calc(0.15 * var(--unit)); }
}

/* The look takes a pressed button out of a contrast theme, to color it for a background that the
   Sound button doesn't have. This puts it back in. */
@media (forced-colors: active) {
  .bar .ghost[aria-pressed] { forced-color-adjust: auto; color: ButtonText; background: ButtonFace; }
}

/* ---- The canvas, and the buttons and labels over it ---- */

.scene { position: relative; overflow: hidden; }
.scene canvas { position: absolute; width: 100%; height: 100%; }
.scene:focus { outline: none; }

.over { position: absolute; display: grid; grid-template: 100% / 100%; pointer-events: none; }
.over > * { pointer-events: auto; }

.target { width: 100%; height: 100%; min-height: 0; border-radius: 1.4em; background: none; cursor: pointer; touch-action: manipulation; -webkit-tap-highlight-color: transparent; }
.target:hover, .target:active { background: none; }
.target:focus-visible { outline: 3px solid #fff; box-shadow: 0 0 0 6px #17351f; outline-offset: 0; }
.target[aria-disabled="true"] { cursor: not-allowed; opacity: 1; }

/* A label hangs from the foot of its stone, so that a second line doesn't cover the stone. */
.frees {
  position: absolute;
  top: 73.5%;
  left: 50%;
  translate: -50%;
  padding: 0.15em 0.5em;
  font-size: 0.85em;
  font-weight: bold;
  width: max-content;
  max-width: 8em;
  line-height: 1;
  text-align: center;
  color: #4a3200;
  background: #ffe873;
  border-radius: 0.5em;
  pointer-events: none;
  animation: appear 300ms;
}

/* ---- The speech bubble ---- */

/* The bubble is level with the head until it reaches the stones, and then it grows upward. */
.over:has(> .bubble:not(.below)) { display: flex; flex-direction: column; justify-content: flex-end; }
.over:has(> .bubble:not(.below))::before { content: ""; flex: 1 0 0; }
.over:has(> .bubble:not(.below))::after { content: ""; flex: 1 1 3.5em; }

.bubble {
  position: relative;
  flex: none;
  display: grid;
  gap: 0.2em;
  align-self: flex-start;
  font-size: max(1em, 11px);
  pointer-events: none;
  padding: 0.7em 1em;
  line-height: 1.25;
  color: #33261f;
  background: #fffdf5;
  border-radius: 1.1em;
  filter: drop-shadow(0 0.15em 0.2em #0003);
}
.bubble strong { font-size: 1.1em; }
.bubble span:empty { display: none; }
.bubble::before {
  content: "";
  position: absolute;
  top: 50%;
  right: calc(100% - 1px);
  width: 1.1em;
  height: 1em;
  background: inherit;
  clip-path: polygon(100% 0, 100% 80%, 0 100%);
  translate: 0 -30%;
}
.bubble.below { place-self: safe end center; }
.bubble.below::before { display: none; }

@media (max-height: 30rem) {
  .bubble { padding-block: 0.4em; }
}

/* ---- Stars, in the result and in the menu ---- */

.stars { display: flex; gap: 0.1em; color: #9a938880; }
.stars span { display: flex; }
.stars svg { width: 1em; height: 1em; }
.stars .earned { color: #d9980f; }
.stars .earned svg { fill: #ffd43b; }

/* ---- The result ---- */

.outcome {
  display: grid;
  gap: 0.45em;
  place-self: center;
  justify-items: center;
  max-height: 100%;
  overflow: auto;
  font-size: max(1em, 12px);
  padding: 0.8em 1em 1em;
  text-align: center;
  line-height: 1.25;
  color: var(--foreground);
  background: var(--card);
  border-radius: 1.1em;
  box-shadow: 0 0.4em 1.5em #0006;
  animation: appear 500ms;
}
.outcome header { display: flex; flex-direction: column; align-items: center; gap: inherit; }
.outcome h2 { margin: 0; font-size: 1.35em; }
.outcome p { margin: 0; }
.outcome .stars { font-size: 2.2em; }
.choices { display: flex; gap: 0.5em; margin-top: 0.3em; }
.choices button { height: auto; min-height: max(2.3em, 38.4px); padding: 0 0.9em; font-size: max(0.95em, 13.6px); line-height: inherit; }

/* Where the card's place is low, the stars go beside the heading. */
.over:has(> .outcome) { container-type: size; }
@container (max-height: 165px) {
  .outcome { gap: 0.35em; padding-block: 0.6em; }
  .outcome header { flex-direction: row; }
  .outcome .stars { font-size: 1.5em; }
  .choices { margin-top: 0; }
}

/* ---- Both dialogs ---- */

dialog > header { display: flex; flex-wrap: nowrap; align-items: center; gap: 0.5rem; }
dialog > header h2 { margin: 0 auto 0 0; }

/* ---- The menu ---- */

dialog.menu { width: min(44rem, 100vw - 1.5rem); max-width: none; }
#total-stars { font-size: 0.85rem; white-space: nowrap; }
.meals { display: grid; grid-template-columns: repeat(auto-fill, minmax(9rem, 1fr)); gap: 0.5rem; }
.meal { display: grid; justify-content: stretch; justify-items: start; align-content: space-between; gap: 0.2rem; padding: 0.6rem 0.75rem; text-align: start; white-space: normal; background: var(--muted); border-radius: var(--radius); }
.meal:hover { background: color-mix(in srgb, var(--primary) 18%, var(--muted)); }
.meal[aria-current="true"] { box-shadow: inset 0 0 0 2px var(--primary); }
.meal .stars { font-size: 1.2rem; }
.meal.graze { grid-column: 1 / -1; color: #fff; background: #256c4a; }
.meal.graze:hover { background: #1b573e; }
.meal.graze small { color: #ffe873; }

@media (max-width: 44rem) {
  .meal strong { font-size: 0.85rem; }
}

/* Only a larger default font makes a phone this narrow. The menu's stars go under its heading. */
@media (max-width: 19rem) {
  .menu > header { flex-wrap: wrap; }
  .menu > header h2 { flex: 1; }
  #total-stars { order: 1; width: 100%; }
}

/* The look takes the current choice out of a contrast theme too. It goes back in, and a thick border
   marks it. */
@media (forced-colors: active) {
  .meal[aria-current="true"] {
    forced-color-adjust: auto;
    padding: calc(0.6rem - 3px) calc(0.75rem - 3px);
    color: ButtonText;
    background: ButtonFace;
    border: 4px solid Highlight;
  }
}

/* ---- How to play ---- */

dialog.help { width: min(36rem, 100vw - 1.5rem); max-width: none; }
.help ol { display: grid; gap: 0.5rem; padding-inline-start: 1.4rem; }
.help li { margin: 0; }
.example { display: flex; justify-content: center; align-items: center; gap: 0.385em; padding: 1rem 0; font-size: min(1.3rem, 5.3vw, (100vw - 6rem) / 13); color: #fcd9a0; background: #431f3d; border-radius: var(--radius); }
.example b { padding: 0.15rem 0.385em; color: #4a3200; background: #ffe873; border-radius: 8px; }
.example .leaf { color: #17351f; background: #bfe676; }
.example i { margin: 0 0.1rem; padding: 0 0.25rem; font-style: normal; color: #c3cde0; background: #4b5678; border-radius: 6px; }
@media (hover: none) { .help .keys { display: none; } }

/* ---- Motion ---- */

@keyframes appear { from { opacity: 0; } }

@media (prefers-reduced-motion: reduce) {
  .frees, .outcome { animation: none; }
}
