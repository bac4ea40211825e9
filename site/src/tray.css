.tray { display: flex; flex-direction: column; gap: 12px; padding: 14px 16px; overflow-y: auto }

.expedition {
  display: flex;
  flex-wrap: wrap;
  gap: 4px 8px;
  justify-content: space-between;
  align-items: center;
  padding: 8px 10px;
  border-radius: 6px;
  background: var(--night);
  color: var(--paper);
}

.expedition p { flex: 1 0 100%; margin: 0; line-height: 1.2 }
.expedition .eyebrow { display: block; color: var(--rule) }
.expedition .link { color: var(--paper); font-size: 1.05rem; text-align: start }
.stage { color: var(--gold); font-size: 1.15rem; white-space: nowrap }

figure {
  margin: 0;
  padding: 8px 12px 12px;
  border: 1px solid var(--rule);
  outline: 1px solid var(--rule);
  outline-offset: -5px;
  background: var(--ivory);
  box-shadow: 0 2px 8px #33261d1a;
  text-align: center;
  animation: fade-in 0.6s;
}

.enlarge { position: relative; display: block; width: 100%; cursor: zoom-in }
.enlarge > :global(:last-child) { position: absolute; top: 3px; left: 3px; color: var(--faint-ink) }
figure :global(.portrait) { max-height: 31vh }

/* The banner takes the room of the caption's advice, so that the features stay in sight. */
.expedition + figure :global(.portrait) { max-height: 27vh }
.expedition + figure figcaption p { display: none }

figcaption { color: var(--ink) }
h2 { margin: 0; font-size: 1.15rem }

figcaption p, .note {
  margin: 2px 0 0;
  color: var(--faint-ink);
  font-size: 0.88rem;
  line-height: 1.3;
}

.tray footer {
  position: sticky;
  bottom: -14px;
  display: flex;
  justify-content: space-between;
  align-items: center;
  margin: auto 0 -14px;
  padding-block: 8px 12px;
  background: var(--paper);
}

.setting { font-size: 0.92rem }

.enlargement { width: min(620px, 94vw); max-width: none }
.enlargement footer { display: flex; justify-content: end; margin-top: 20px }
.enlargement :global(.portrait) { max-height: 52dvh; margin-block: 4px }
.enlargement .chips { justify-content: center; gap: 6px }
.enlargement .chip { padding-block: 4px }

@media (max-width: 860px) {
  .tray {
    display: grid;
    grid-template-columns: clamp(100px, 28vw, 132px) minmax(0, 1fr);
    gap: 4px 8px;
    padding: 6px 8px;
    border-bottom: 1px solid var(--rule);
    background: var(--paper);
  }

  .expedition { grid-column: 1 / -1; flex-wrap: nowrap; padding: 2px 2px 2px 8px }
  .expedition p { flex: 1 }
  .expedition .eyebrow { font-size: 0.6rem }
  .expedition .link { font-size: 0.92rem; line-height: 1 }

  figure { display: grid; grid-row: span 2; align-content: center; padding: 4px 4px 6px }
  h2 { font-size: 0.85rem }
  .enlargement h2 { font-size: 1.15rem }
  figcaption p, .progress, .note { display: none }
  .features { align-content: start }
  .tray footer { position: static; margin: auto 0 0; padding: 0 }
}

/* All sixteen features fit beside the specimen. They're larger when it's enlarged. */
@media (max-width: 600px) {
  .features { gap: 2px }
  .features li { display: flex }
  .features .chip { padding: 1px 5px; font-size: 0.76rem }
  .setting { font-size: 0.85rem }
}

@media (max-width: 860px) and (min-height: 600px) {
  .tray { position: sticky; top: 0; z-index: 1 }
}
