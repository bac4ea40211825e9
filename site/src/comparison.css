.comparison { width: min(720px, 94vw); max-width: none }
h2 { margin: 0 }

.trio {
  display: grid;
  grid-template-columns: 1fr 0.8fr 1fr;
  gap: 12px;
  align-items: end;
  margin: 4px 0 0;
}

figure { margin: 0; text-align: center }
figcaption { display: grid; color: var(--ink); font-size: 1rem; line-height: 1.25 }
figcaption small { color: var(--faint-ink) }

.ancestor :global(.portrait) {
  margin-bottom: 6px;
  border: 3px solid var(--gold);
  border-radius: 50%;
  padding: 6%;
}

section { display: grid; gap: 5px; margin: 14px 0 0 }
.inherited .chip { border-color: #7fae8c; background: #d9ead3 }
.twice .chip { border-color: #d9ae45; background: #f9e6b0 }

footer { display: flex; flex-wrap: wrap; justify-content: end; gap: 8px; margin-top: 16px }

@media (max-width: 640px) {
  .trio { grid-template-columns: repeat(3, minmax(0, 1fr)); gap: 6px; align-items: start }
  figcaption { font-size: 0.85rem }
}
