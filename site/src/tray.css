.tray { display: flex; flex-direction: column; gap: 12px; padding: 14px 16px; overflow-y: auto }

.expedition {
  display: flex;
  flex-wrap: wrap;
  gap: 4px 8px;
  justify-content: space-between;
  align-items: center;
  padding: 8px 10px;
  border-radius: 6px;
  background: var(--night);
  color: var(--paper);
}

.expedition p { flex: 1 0 100%; margin: 0; line-height: 1.2 }
.expedition .eyebrow { display: block; color: var(--rule) }
.expedition .link { color: var(--paper); font-size: 1.05rem; text-align: start }
.stage { color: var(--gold); font-size: 1.15rem; white-space: nowrap }

figure {
  margin: 0;
  padding: 8px 12px 12px;
  border: 1px solid var(--rule);
  outline: 1px solid var(--rule);
  outline-offset: -5px;
  background: var(--plate);
  box-shadow: 0 2px 8px #33261d1a;
  text-align: center;
  animation: fade-in 0.6s;
}

figure :global(.portrait) { max-height: 31vh }
figcaption { color: var(--ink) }
h2 { margin: 0; font-size: 1.15rem }

figcaption p, .note {
  margin: 2px 0 0;
  color: var(--faint-ink);
  font-size: 0.88rem;
  line-height: 1.3;
}

footer {
  position: sticky;
  bottom: -14px;
  display: flex;
  justify-content: space-between;
  align-items: center;
  margin: auto 0 -14px;
  padding-block: 8px 12px;
  background: var(--paper);
}

.setting { font-size: 0.92rem }

@media (max-width: 860px) {
  .tray {
    display: grid;
    grid-template-columns: 124px minmax(0, 1fr);
    gap: 4px 10px;
    padding: 8px 0 8px 12px;
    border-bottom: 1px solid var(--rule);
    background: var(--paper);
  }

  .expedition { grid-column: 1 / -1; flex-wrap: nowrap; margin-right: 12px; padding: 2px 3px 2px 8px }
  .expedition p { flex: 1 }
  figure { grid-row: span 2; padding: 4px 6px 7px }
  h2 { font-size: 0.85rem }
  figcaption p, .progress, .note { display: none }

  .features {
    display: grid;
    grid-auto-flow: column;
    grid-template-rows: repeat(3, auto);
    align-content: start;
    overflow-x: auto;
  }

  .features .chip { width: 100%; white-space: nowrap }
  footer { position: static; margin: 0; padding: 0 12px 0 0 }
}

@media (max-width: 860px) and (min-height: 600px) {
  .tray { position: sticky; top: 0; z-index: 1 }
}
