.tray { display: flex; flex-direction: column; gap: 12px; padding: 14px 16px; overflow-y: auto }

figure {
  margin: 0;
  padding: 8px 12px 12px;
  border: 1px solid var(--rule);
  outline: 1px solid var(--rule);
  outline-offset: -5px;
  background: var(--plate);
  box-shadow: 0 2px 8px #33261d1a;
  text-align: center;
  animation: fade-in 0.6s;
}

figure :global(.portrait) { max-height: 31vh }
figcaption { color: var(--ink) }
h2 { margin: 0; font-size: 1.15rem }
figcaption p, .note { margin: 2px 0 0; color: var(--faint-ink); font-size: 0.88rem; line-height: 1.3 }

footer { display: flex; justify-content: space-between; align-items: center; margin-top: auto }
.setting { font-size: 0.92rem }
