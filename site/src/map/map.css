.map {
  position: relative;
  min-height: 0;
  overflow: hidden;
  background: radial-gradient(ellipse at 50% 40%, #1f3d34, var(--night) 80%);
}

#map { position: absolute; inset: 0; width: 100%; height: 100%; touch-action: none; cursor: grab; user-select: none }
#map:active { cursor: grabbing }
#map:focus-visible { outline: 2px solid var(--gold); outline-offset: -4px }

.wood { fill: #8f7350 }
.route { fill: var(--gold); stroke: var(--gold); stroke-width: 12 }
.foliage { opacity: 0.92 }

.medallion { cursor: pointer; animation: fade-in 0.3s }
.medallion > circle { fill: var(--plate); stroke: #b99b6b; stroke-width: 5 }
.medallion.selected > circle { stroke: var(--gold); stroke-width: 8 }
.medallion > :not(circle) { pointer-events: none }
/* Without geometricPrecision, the browser lays each name out again at every step of a zoom. */
.medallion text { fill: var(--faint-ink); font-size: 18px; font-style: italic; text-anchor: middle; text-rendering: geometricPrecision }
.medallion:hover > circle { fill: white; stroke: var(--gold) }

.map-buttons { position: absolute; right: 12px; bottom: 12px; display: grid; gap: 6px }
.map-buttons button { background: #0c1a16d9; border: 1px solid #ffffff30; color: var(--paper) }
.map-buttons button:hover { background: #2b4d42 }
