.film {
  display: flex;
  flex-direction: column;
  gap: 10px;
  width: min(470px, 100vw);
  max-width: none;
  text-align: center;
}

/* The map goes on beside the film, so it isn't dimmed. */
.film::backdrop { background: none; backdrop-filter: none }
.film > * { margin: 0 }

header { display: block }
h2 { margin: 2px 0 0; font-size: 1.8rem }
.stars { color: #b97f10; letter-spacing: 0.12em }

.stage {
  flex: 1;
  min-height: 150px;
  position: relative;
  background: radial-gradient(closest-side, white, transparent);
}

.stage :global(.portrait) { position: absolute; inset: 0; height: 100% }

.caption { min-height: 6.6em }
.caption p { margin: 0 }
.change { color: var(--faint-ink); font-size: 1.15rem; animation: fade-in 0.5s }
.change b { color: var(--ink) }

.controls { display: flex; gap: 10px; align-items: center }
.controls input { flex: 1 }

.invitation {
  padding: 8px 12px;
  border-radius: 6px;
  background: #f6e2ad;
  font-size: 0.92rem;
  line-height: 1.3;
  text-align: start;
}
