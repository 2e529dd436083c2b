@import "stet/look";

@palette { color: #2f7d52; gray: warm }

:root {
  --font-sans: ui-rounded, "Trebuchet MS", system-ui, sans-serif;
  --font-heading: var(--font-sans);
  --radius: 12px;
}

.game { display: grid; grid-template: auto minmax(0, 1fr) auto / minmax(0, 1fr); height: 100dvh; }

.bar { display: flex; align-items: center; gap: 0.5rem 1rem; padding: 0.45rem 1rem; }
.bar h1 { margin: 0; font-size: 1.25rem; white-space: nowrap; }

.scene { position: relative; overflow: hidden; }
.scene canvas { position: absolute; width: 100%; height: 100%; }
.scene:focus { outline: none; }

.over { position: absolute; display: grid; pointer-events: none; }
.over > * { pointer-events: auto; }

.target { width: 100%; height: 100%; min-height: 0; border-radius: 1.4em; background: none; cursor: pointer; -webkit-tap-highlight-color: transparent; }
.target:hover, .target:active { background: none; }
.target:focus-visible { outline: 3px solid #fff; box-shadow: 0 0 0 6px #17351f; outline-offset: 0; }
.target[aria-disabled="true"] { cursor: not-allowed; opacity: 1; }

.frees {
  position: absolute;
  bottom: 0.2em;
  left: 50%;
  translate: -50%;
  padding: 0.1em 0.5em;
  font-size: 0.85em;
  font-weight: bold;
  white-space: nowrap;
  color: #4a3200;
  background: #ffe873;
  border-radius: 0.5em;
  pointer-events: none;
  animation: appear 300ms;
}

.bubble {
  position: relative;
  display: grid;
  gap: 0.2em;
  place-self: center start;
  padding: 0.7em 1em;
  line-height: 1.25;
  color: #33261f;
  background: #fffdf5;
  border-radius: 1.1em;
  filter: drop-shadow(0 0.15em 0.2em #0003);
}
.bubble strong { font-size: 1.1em; }
.bubble span:empty { display: none; }
.bubble::before {
  content: "";
  position: absolute;
  top: 50%;
  right: calc(100% - 1px);
  width: 1.1em;
  height: 1em;
  background: inherit;
  clip-path: polygon(100% 0, 100% 80%, 0 100%);
  translate: 0 -30%;
}

@keyframes appear { from { opacity: 0; } }

.tally { display: flex; gap: 1.25rem; margin: 0; white-space: nowrap; }
.tally dt { font-size: 0.72rem; color: var(--muted-foreground); }
.tally dd { margin: 0; font-size: 1.35rem; font-weight: bold; line-height: 1.1; font-variant-numeric: tabular-nums; }
.tally small { font-size: 0.8rem; font-weight: normal; }

.digested {
  display: flex;
  flex: 1;
  gap: 0.3rem;
  min-width: 0;
  margin: 0;
  padding: 0;
  overflow: hidden;
  list-style: none;
  mask-image: linear-gradient(to left, transparent, #000 3rem);
}
.digested li { margin: 0; padding: 0.15rem 0.5rem; font-size: 0.85rem; font-weight: bold; color: #4a3200; background: #ffe873; border-radius: 8px; }
