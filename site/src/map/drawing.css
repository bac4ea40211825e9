.ground { fill: #0b1814 }
.wood { fill: #8f7350 }
.route { fill: var(--gold); stroke: var(--gold); stroke-width: 12 }
.route.pinned { fill: var(--pinned); stroke: var(--pinned) }
.tracing .wood { fill: #4f4a38 }
.lit { fill: var(--traced) }
.unlit { fill: #2f4a3e }

.medallion { cursor: pointer; animation: fade-in 0.3s }
.medallion > circle { fill: var(--ivory); stroke: #b99b6b; stroke-width: 5 }
.medallion.traced > circle { stroke: var(--traced); stroke-width: 10 }
.medallion.selected > circle { stroke: var(--gold); stroke-width: 8 }
.medallion > :not(circle) { pointer-events: none }
/* Without geometricPrecision, the browser lays each name out again at every step of a zoom. */
.medallion text {
  fill: var(--faint-ink);
  font-size: 18px;
  font-style: italic;
  text-anchor: middle;
  text-rendering: geometricPrecision;
}

.medallion:is(:hover, .pointed-at) > circle { fill: white; stroke: var(--gold); stroke-width: 16 }
