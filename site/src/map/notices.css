.notices {
  position: absolute;
  inset: 10px 10px auto;
  display: grid;
  gap: 6px;
  justify-items: start;
  pointer-events: none;
}

.notice {
  display: flex;
  gap: 8px;
  align-items: center;
  padding: 6px 8px 6px 12px;
  border: 1px solid #ffffff2e;
  border-radius: 8px;
  background: #0c1a16e6;
  color: var(--paper);
  pointer-events: auto;
}

.notice p { margin: 0; font-size: 0.9rem; line-height: 1.3 }
.notice button { flex: none }
.legend b { display: block; color: var(--traced) }
.first { color: var(--pinned) }
.second { color: var(--gold) }
.ancestor { color: var(--meeting); font-weight: 700 }

/* A phone's map has no room to spare, so they go below it. */
@media (max-width: 860px) {
  .notices { position: static; justify-items: stretch }
  .notices:not(:empty) { padding: 6px 8px }
  .notice { flex-wrap: wrap; gap: 4px 8px }
  .notice p { font-size: 0.8rem }
}
