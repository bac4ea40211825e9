.brief { margin: 0 0 12px; color: var(--faint-ink) }

.founders {
  display: grid;
  grid-template-columns: repeat(auto-fill, minmax(min(210px, 45%), 1fr));
  gap: 10px;
  margin: 0;
  padding: 0;
  list-style: none;
}

.founder {
  position: relative;
  display: grid;
  margin: 0;
  padding: 4px 10px 10px;
  border: 1px dashed #b99b6b;
  border-radius: 6px;
  line-height: 1.3;
  text-align: center;
}

.founder.surveyed { border-style: solid; background: radial-gradient(#fffaf0, #f1e3bf) }
.founder :global(.portrait) { max-height: 170px }
.founder small { color: var(--faint-ink) }
.founder button { margin-top: 8px }
.founder .rosette { position: absolute; top: 8px; right: 8px; width: 36px }

.celebration {
  display: grid;
  gap: 10px;
  margin: 0 0 14px;
  padding: 14px;
  border: 3px double var(--gold);
  border-radius: 6px;
  background:
    repeating-conic-gradient(at 50% 130%, #f4c95d1f 0 4deg, transparent 0 8deg),
    var(--night);
  color: var(--paper);
  text-align: center;
}

h3 { margin: 0; color: var(--gold); font-size: 1.6rem; font-style: italic }
.celebration p { margin: 0 }
.parade { display: flex; justify-content: center; gap: 1.5% }

.parade > span {
  position: relative;
  flex: 0 1 84px;
  padding: 3px;
  border-radius: 50%;
  background: var(--ivory);
}

.parade .rosette { position: absolute; right: -5%; bottom: -12%; width: 34% }

@media (prefers-reduced-motion: no-preference) {
  .parade > span { animation: leap 1.4s calc(var(--turn) * 0.12s) 3 }
}

@keyframes leap { 15% { translate: 0 -10px; rotate: -8deg } 30% { translate: 0; rotate: 0deg } }
