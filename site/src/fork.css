.fork {
  display: flex;
  flex-direction: column;
  gap: 10px;
  padding: 14px 16px;
  overflow-y: auto;
  outline: none;
}

header {
  display: grid;
  grid-template-columns: clamp(84px, 16vh, 136px) 1fr;
  gap: 12px;
  align-items: center;
}

h2 { margin: 2px 0 4px; font-size: 1.25rem; line-height: 1.15 }
h3 { margin-top: 4px; padding-top: 12px; border-top: 1px solid var(--rule) }
.origin { margin: 0; color: var(--faint-ink); font-size: 0.9rem; line-height: 1.3 }
.origin b { color: var(--ink) }

.actions { display: flex; flex-wrap: wrap; gap: 6px }
.actions button { flex: auto; padding-inline: 6px }
.actions [aria-pressed=true] { background: var(--night); color: var(--pinned) }

.short { display: none }

.branches { display: grid; gap: 10px }

.branch {
  display: grid;
  grid-template-columns: clamp(84px, 14.5vh, 124px) 1fr;
  gap: 10px;
  align-items: center;
  padding: 2px 8px;
  border: 1px solid var(--rule);
  border-radius: 10px;
  background: var(--ivory);
  text-align: start;
  transition: box-shadow 0.15s, border-color 0.15s;
}

.branch:hover { border-color: var(--primary); box-shadow: 0 3px 12px #33261d26 }

.about { display: grid; line-height: 1.25 }
.about small { color: var(--faint-ink); font-size: 0.86rem }
.name { margin-top: 4px }

.match, .mismatch { display: inline-block; width: 1.15em; font-weight: 700 }
.match { color: #1f7a4d }
.mismatch { color: #b5402f }
.ruled-out { border-style: dashed; background: none }

.advice {
  margin: 0;
  padding: 6px 10px;
  border-radius: 6px;
  background: #f6e2ad;
  font-size: 0.88rem;
  line-height: 1.3;
}

.advice:empty { display: none }

.tip-picture {
  padding: 6px 22px;
  border: 1px solid var(--rule);
  border-radius: 10px;
  background: var(--ivory);
}

.tip-picture :global(.portrait) { max-height: 36vh }
.verdict { margin: 0; color: var(--faint-ink); text-align: center }
.about .carriers { color: #0b6875; font-weight: 600 }

/* The button for placing is always in sight. Its shadow hides what scrolls under it. */
.place { position: sticky; bottom: 0; flex: none; box-shadow: 0 6px 0 10px var(--paper) }

@media (max-height: 700px) {
  .fork, .branches { gap: 6px }
  .fork { padding-block: 8px }
  h3 { padding-top: 8px }
}

@media (max-width: 860px) {
  .fork { flex: 1; gap: 6px; min-height: 280px; padding: 4px 8px 12px }
  header { grid-template-columns: 80px 1fr }
  h2 { margin: 0; font-size: 1.1rem }
  h3 { margin-top: 0; padding-top: 8px }
  .long { display: none }
  .short { display: inline }

  /* The cards come first, so that they're in sight with the specimen. */
  .advice { order: 1 }
  .branches { grid-auto-columns: minmax(0, 1fr); grid-auto-flow: column; gap: 6px }
  .branch { grid-template-columns: 1fr; gap: 0; align-content: start; padding: 2px 8px 8px; font-size: 0.9rem }
  .branch :global(.portrait) { max-height: 110px }
  .about { text-align: center }
  .about small { font-size: 0.76rem }
  .clue small { white-space: nowrap }

  /* Here the whole panel can be below the window, so the button for placing keeps to the window's
     foot. A tip's picture takes the room that's left. */
  .place { position: fixed; inset: auto 8px 8px; height: 44px }
  .fork:has(.place) { min-height: 0; padding-bottom: 58px }
  .tip-picture { position: relative; flex: 1; min-height: 22vh }
  .tip-picture :global(.portrait) { position: absolute; inset: 0; height: 100%; max-height: none }
}

/* A window this tall needn't scroll at a tip, so long as the picture gives way. */
@media (max-width: 860px) and (min-height: 750px) {
  .tip-picture { min-height: 64px }
}

@media (max-width: 600px) {
  header { grid-template-columns: 52px 1fr; gap: 8px }
  header > div { display: flex; flex-wrap: wrap; column-gap: 10px; align-items: baseline }
  .rank { order: 1; font-size: 0.66rem; letter-spacing: 0.04em }
  .origin { order: 2; flex: 1 0 100%; font-size: 0.8rem; line-height: 1.15 }
  h3 { display: none }
  .actions { flex-wrap: nowrap; gap: 4px }
  .actions button { gap: 3px; padding-inline: 2px; font-size: 0.82rem }
  .branch { padding: 0 4px 5px; font-size: 0.85rem }
  .branch :global(.portrait) { max-height: 76px }
  .about { line-height: 1.15 }
  .about small { font-size: 0.72rem }
  .name { margin-top: 2px }
}
