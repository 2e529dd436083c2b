@import "stet/look";

@palette { color: #2f7d52; gray: warm }

:root {
  --font-sans: ui-rounded, "Trebuchet MS", system-ui, sans-serif;
  --font-heading: var(--font-sans);
  --radius: 12px;
}

.game { display: grid; grid-template: auto minmax(0, 1fr) auto / minmax(0, 1fr); height: 100dvh; }

.bar { display: flex; align-items: center; gap: 0.5rem 1rem; padding: 0.45rem 1rem; }
.bar h1 { margin: 0; font-size: 1.25rem; white-space: nowrap; }

.scene { position: relative; overflow: hidden; }
.scene canvas { position: absolute; width: 100%; height: 100%; }
