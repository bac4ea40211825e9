.film {
  display: flex;
  flex-direction: column;
  gap: 10px;
  width: min(470px, 100vw);
  max-width: none;
  text-align: center;
}

/* The map goes on beside the film, so it isn't dimmed. */
.film::backdrop { background: none; backdrop-filter: none }
.film > * { margin: 0 }

header { display: block }
h2 { margin: 2px 0 0; font-size: 1.8rem }

.stage {
  flex: 1;
  min-height: 150px;
  position: relative;
  background: radial-gradient(closest-side, white, transparent);
}

.stage :global(.portrait) { position: absolute; inset: 0; height: 100% }

.caption { min-height: 6.6em }
.caption p { margin: 0 }
.change { color: var(--faint-ink); font-size: 1.15rem; animation: fade-in 0.5s }
.change b { color: var(--ink) }

.controls { display: flex; gap: 10px; align-items: center }
.controls input { flex: 1 }

.invitation {
  padding: 8px 12px;
  border-radius: 6px;
  background: #f6e2ad;
  font-size: 0.92rem;
  line-height: 1.3;
  text-align: start;
}

/* The pause button has the focus as a film opens, and the browser scrolls to it. So in a short
   window it comes straight after the name and the animal, and all three fit. */
@media (max-height: 520px) {
  .film { gap: 6px; padding: 12px 16px }
  h2 { margin: 0; font-size: 1.35rem }
  .caption, .invitation, .primary { order: 1 }
  .caption { min-height: 5.6em }
  .change { font-size: 1rem }
}

/* On a phone held sideways, the animal has the whole height, and the rest scrolls beside it. */
@media (max-height: 520px) and (min-width: 560px) {
  .film {
    display: grid;
    grid-template: repeat(4, auto) 1fr / minmax(0, 1fr) 290px;
    column-gap: 16px;
    align-items: end;
    width: min(620px, 100vw);
  }

  .film > * { grid-column: 2 }
  .film > .primary { grid-row: 5 }

  .film > .stage {
    position: sticky;
    top: 0;
    grid-area: 1 / 1 / -1;
    align-self: start;
    height: calc(100dvh - 26px);
  }
}
