.member { color: var(--ink); line-height: 1.12 }
.picture { display: block; border-radius: 50% }
.member:not(.find) .picture { padding: 3px; border: 1px solid var(--sepia); background: var(--plate) }
.member:hover .picture { background: white; box-shadow: 0 0 0 3px var(--gold) }
.label { display: grid; font-size: 0.82rem }
.find .name { font-weight: 700 }

.upright {
  --tier-height: 116px;
  --crown-height: 228px;
  position: relative;
  flex: none;
  width: min(100%, var(--columns) * 190px);
  min-width: calc(var(--columns) * 56px);
  height: calc(var(--tiers) * var(--tier-height) + var(--crown-height));
  margin-inline: auto;
  container-type: inline-size;
}

.upright > svg {
  position: absolute;
  bottom: 0;
  left: 0;
  width: 100%;
  height: calc((var(--tiers) + 1) * var(--tier-height));
}

.upright > svg path { fill: none; stroke: var(--sepia); stroke-width: 2.5; vector-effect: non-scaling-stroke }

.seat {
  position: absolute;
  bottom: calc(var(--tier) * var(--tier-height));
  left: calc(var(--column) / var(--columns) * 100%);
  display: grid;
  justify-items: center;
  width: calc(100% / var(--columns));
}

.seat .member { display: grid; gap: 2px; justify-items: center; width: 100%; text-align: center }
.seat .picture { width: 64px }
.seat .find .picture { width: min(100%, 150px) }
.seat .label { font-size: clamp(0.62rem, 15cqw / var(--columns), 0.92rem) }

.seat .span {
  height: 17px;
  margin: 3px 0 8px;
  padding: 0 6px;
  border: 1px solid var(--sepia);
  border-radius: 9px;
  background: var(--plate);
  color: var(--faint-ink);
  font-size: 0.7rem;
  line-height: 15px;
  white-space: nowrap;
}

.seat .span:empty { visibility: hidden }

@media (max-width: 640px) {
  .upright { --tier-height: 104px; --crown-height: 140px }
  .seat .picture { width: 48px }
  .seat .span { padding: 0 3px; font-size: 0.62rem }
}
