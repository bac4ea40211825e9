.offer { width: min(500px, 94vw); max-width: none }
.offer :global(.portrait) { max-height: 40dvh; margin-block: 4px }
p { margin: 8px 0 0; color: var(--ink); line-height: 1.35 }
.terms { color: var(--faint-ink); font-size: 0.92rem }
input { width: 100%; margin-top: 10px }
footer { display: flex; justify-content: end; gap: 8px; margin-top: 20px }
