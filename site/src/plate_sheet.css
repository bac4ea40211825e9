.folio { width: min(940px, 96vw); max-width: none; max-height: 96dvh }
footer { display: flex; gap: 14px; justify-content: end; align-items: center; margin-top: 16px }
.surveyed { margin: 0; font-weight: 600 }

.leaf {
  position: relative;
  padding: 16px 26px 18px;
  border: 3px solid var(--sepia);
  outline: 1px solid var(--sepia);
  outline-offset: -8px;
  background:
    radial-gradient(circle at 12% 82%, #b9853a1c, transparent 14%),
    radial-gradient(circle at 91% 58%, #b9853a17, transparent 10%),
    radial-gradient(ellipse at 50% 40%, #fdf8ea 45%, #efdfb9);
  text-align: center;
  animation: fade-in 0.8s;
}

header { display: grid; gap: 0; justify-items: center }
h2 { margin: 0; font-size: 2.1rem; font-weight: 500; letter-spacing: 0; line-height: 1.15 }
.eyebrow { letter-spacing: 0.22em }
.flourish { width: 200px; margin-top: 4px; fill: var(--sepia) }

.running {
  display: flex;
  justify-content: space-between;
  width: 100%;
  margin: 0 0 6px;
  color: var(--faint-ink);
  font-size: 0.85rem;
  font-variant: small-caps;
  letter-spacing: 0.08em;
}

.award { position: absolute; top: 44px; right: 26px; display: flex; gap: 8px; align-items: center }
.award :global(.medal) { width: 62px }
.award p { display: grid; margin: 0; font-size: 0.88rem; line-height: 1.25; text-align: start }
.award b { font-size: 1rem; font-variant: small-caps }
.imprint { margin: -18px 0 0; color: var(--faint-ink); font-size: 0.8rem; font-style: italic }

@media (max-width: 860px) {
  .award { position: static; margin-top: 6px }
  .award :global(.medal) { width: 46px }
}

@media (max-width: 640px) {
  .folio { padding-inline: 6px }
  .leaf { padding-inline: 8px }
  .running, .imprint { padding-inline: 6px }
  h2 { font-size: 1.5rem }
}
