@import "stet/look";

@palette { color: #2f6b55; gray: warm }

:root {
  --paper: #f7efdc;
  --ivory: #fdf8ea;
  --ink: #33261d;
  --faint-ink: #6f604e;
  --rule: #d9caa8;
  --sepia: #7a5a3a;
  --night: #12241f;
  --traced: #7fe6f2;
  --pinned: #ff9e8a;
  --meeting: #d8b4ff;
  --gold: #f4c95d;
  --font-sans: "Iowan Old Style", "Palatino Linotype", Palatino, Georgia, "Liberation Serif", serif;
  --font-heading: var(--font-sans);
  --font-size: 16px;
  --radius: 6px;
}

body { background: var(--paper); color: var(--ink) }

.desk {
  display: grid;
  grid-template-rows: auto minmax(0, 1fr);
  height: 100dvh;
  background: var(--paper);
}

.desk > main { display: grid; grid-template-columns: 290px minmax(0, 1fr) 350px }

.desk > header {
  display: flex;
  gap: 8px;
  align-items: center;
  padding: 8px 16px;
  border-bottom: 3px double var(--rule);
}

.tagline { flex: 1; margin: 5px 0 0 8px; color: var(--faint-ink); font-size: 0.92rem }

h1 {
  margin: 0;
  color: var(--ink);
  font-size: 1.5rem;
  font-style: italic;
  font-weight: 500;
  letter-spacing: 0;
}

.desk {
  --background: var(--paper);
  --foreground: var(--ink);
  --popover: var(--ivory);
  --card: var(--ivory);
  --secondary: #eadfc3;
  --accent: #eadfc3;
  --muted: #eadfc3;
  --border: var(--rule);
}

.toasts { --toasts-inset: 72px 366px auto auto }

/* A sheet's buttons have the focus as it opens. They stay in sight, so that it doesn't scroll to
   them. The shadows hide what passes through the padding around them, and rule a line above. */
dialog > footer {
  position: sticky;
  bottom: 0;
  background: var(--ivory);
  box-shadow: 0 24px 0 32px var(--ivory), 0 23px 0 32px var(--rule);
}

.latin { font-style: italic }
.portrait { display: block; width: 100%; aspect-ratio: 1 }

.eyebrow {
  margin: 0;
  color: var(--faint-ink);
  font-size: 0.74rem;
  font-weight: 600;
  letter-spacing: 0.09em;
  text-transform: uppercase;
}

@keyframes fade-in { from { opacity: 0 } }

.chips { display: flex; flex-wrap: wrap; gap: 5px; margin: 0; padding: 0; list-style: none }
.chips > li { margin: 0 }

.chip {
  display: inline-block;
  min-height: 0;
  padding: 2px 9px;
  border: 1px solid var(--rule);
  border-radius: 1em;
  background: var(--ivory);
  color: var(--ink);
  font-size: 0.9rem;
  line-height: 1.4;
}

.chip.shared { border-color: #7fae8c; background: #d9ead3 }
button.chip:hover { border-color: var(--ink) }

.chip[aria-pressed=true] {
  border-color: var(--night);
  background: var(--night);
  color: var(--traced);
}

.count {
  flex: none;
  min-width: 1.5em;
  padding-inline: 0.35em;
  border-radius: 1em;
  background: var(--primary);
  color: white;
  font-size: 0.85rem;
  text-align: center;
}

#finder { width: 230px; background: var(--ivory) }

@media (max-width: 1150px) {
  .desk > main { grid-template-columns: 240px minmax(0, 1fr) 330px }
  .tagline { display: none }
  h1 { flex: 1 }
}

/* On a phone the page scrolls, and the specimen stays at the top to be compared with. */
@media (max-width: 860px) {
  .desk, .desk > main { display: flex; flex-direction: column }
  .desk { height: auto; min-height: 100dvh }
  .desk > main { flex: 1 }
  .desk > header { flex-wrap: wrap; gap: 4px 6px; padding: 4px 8px 6px }
  h1 { flex: 1 0 100%; font-size: 1.2rem }
  .tagline { display: block; flex: 1 0 100%; margin: -6px 0 -2px; font-size: 0.8rem }
  #finder { flex: 1; width: 0 }
  .toasts { --toasts-inset: 6px 12px auto 12px }

  /* What's scrolled into view stops short of a tip's button for placing. */
  html:has(.place) { scroll-padding-bottom: 58px }
}
