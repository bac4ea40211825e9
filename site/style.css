@import "stet/look";

@palette { color: #2f6b55; gray: warm }

:root {
  --paper: #f7efdc;
  --plate: #fdf8ea;
  --ink: #33261d;
  --faint-ink: #6f604e;
  --rule: #d9caa8;
  --night: #12241f;
  --gold: #f4c95d;
  --font-sans: "Iowan Old Style", "Palatino Linotype", Palatino, Georgia, "Liberation Serif", serif;
  --font-heading: var(--font-sans);
  --font-size: 16px;
  --radius: 6px;
}

body { background: var(--paper); color: var(--ink) }

.desk { display: grid; grid-template-rows: auto minmax(0, 1fr); height: 100dvh; background: var(--paper) }
.desk > main { display: grid; grid-template-columns: minmax(0, 1fr) 360px }

.latin { font-style: italic }
.portrait { display: block; width: 100%; aspect-ratio: 1 }

.eyebrow {
  margin: 0;
  color: var(--faint-ink);
  font-size: 0.74rem;
  font-weight: 600;
  letter-spacing: 0.09em;
  text-transform: uppercase;
}

@keyframes fade-in { from { opacity: 0 } }
