.member { color: var(--ink); line-height: 1.12 }
.picture { display: block; border-radius: 50% }
.member:not(.find) .picture { padding: 3px; border: 1px solid var(--sepia); background: var(--ivory) }
.member:hover .picture { background: white; box-shadow: 0 0 0 3px var(--gold) }
.label { display: grid; font-size: 0.82rem }
.find .name { font-weight: 700 }

.upright {
  --tier-height: 124px;
  --crown-height: calc(min(150px, 940px / var(--columns)) + 88px);
  position: relative;
  flex: none;
  width: min(100%, var(--columns) * 190px);
  min-width: calc(var(--columns) * 56px);
  height: calc(var(--tiers) * var(--tier-height) + var(--crown-height));
  margin-inline: auto;
  container-type: inline-size;
}

.upright > svg {
  position: absolute;
  bottom: 0;
  left: 0;
  width: 100%;
  height: calc((var(--tiers) + 1) * var(--tier-height));
}

.upright > svg path { fill: none; stroke: var(--sepia); stroke-width: 2.5; vector-effect: non-scaling-stroke }

.seat {
  position: absolute;
  bottom: calc(var(--tier) * var(--tier-height));
  left: calc(var(--column) / var(--columns) * 100%);
  display: grid;
  justify-items: center;
  width: calc(100% / var(--columns));
}

.seat .member { display: grid; gap: 2px; justify-items: center; width: 100%; text-align: center }
.seat .picture { width: 60px }

/* A name always takes two lines, so that the pictures of a tier are level. */
.seat .name { width: min-content; margin-inline: auto }
.seat .find .picture { width: min(100%, 150px) }
.seat .label { font-size: clamp(0.62rem, 15cqw / var(--columns), 0.92rem) }

.span {
  height: 17px;
  padding: 0 6px;
  border: 1px solid var(--sepia);
  border-radius: 9px;
  background: var(--ivory);
  color: var(--faint-ink);
  font-size: 0.7rem;
  line-height: 15px;
  white-space: nowrap;
}

.seat .span { margin: 3px 0 8px }
.seat .span:empty { visibility: hidden }

.pedigree { display: flex; flex-direction: column; gap: 8px; height: 100% }
.key { margin: 0; color: var(--faint-ink); font-size: 0.9rem; line-height: 1.3 }

.ground {
  flex: 1;
  min-height: 140px;
  overflow: auto;
  align-content: safe center;
  border: 3px double var(--sepia);
  background: radial-gradient(#fdf8ea 45%, #f3e6c6);
}

.espalier { container-type: inline-size }

/* A rail runs up from an ancestor's picture, and turns off to each descendant's. */
.rung {
  --picture-width: 58px;
  --rail-offset: 29px;
  --indent: clamp(66px, (100cqw - 290px) / var(--depth), 130px);
  display: flex;
  width: max-content;
  height: 62px;
  padding-inline: 10px;
}

.rail { position: relative; flex: none; width: var(--indent) }

.rail.goes-on::before, .rail:has(.span)::after, .forks .member::before {
  content: "";
  position: absolute;
  left: calc(var(--rail-offset) - 1px);
  border: 0 solid var(--sepia);
  border-left-width: 2px;
}

.rail.goes-on::before { inset-block: 0 }
.rail:has(.span)::after { inset-block: calc(50% - 1px) 0; right: -8px; border-top-width: 2px; border-top-left-radius: 14px }
.forks .member::before { inset-block: 0 50% }
.rail .span { position: absolute; z-index: 1; top: calc(50% - 8.5px); right: 3px }

.rung .member { position: relative; display: flex; gap: 8px; align-items: center; text-align: start }
.rung .picture { position: relative; width: 46px; margin-inline: calc(var(--picture-width) / 2 - 23px) }
.rung .find .picture { width: var(--picture-width); margin: 0 }
.rung .label { font-size: 0.95rem }

@container (max-width: 900px) {
  .rung { --picture-width: 48px; --rail-offset: 11px; --indent: clamp(19px, (100cqw - 160px) / var(--depth), 70px); padding-inline: 2px }
  .rung .member { gap: 4px }
  .rung .label { width: 92px; font-size: 0.82rem }
  .rail .span { right: auto; left: var(--rail-offset); padding: 0 4px; translate: -50% }
  .rail .span > span { display: none }
}

@media (max-width: 640px) {
  .upright { --tier-height: 110px; --crown-height: calc(min(150px, 90vw / var(--columns)) + 84px) }
  .seat .picture { width: 48px }
  .seat .span { padding: 0 3px; font-size: 0.62rem }
}
