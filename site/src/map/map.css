#tree { position: relative; display: grid; min-height: 0; background: var(--night) }

.map {
  position: relative;
  min-height: 0;
  overflow: hidden;
  background: radial-gradient(ellipse at 50% 40%, #1f3d34, var(--night) 80%);
}

#map {
  position: absolute;
  inset: 0;
  width: 100%;
  height: 100%;
  touch-action: none;
  cursor: grab;
  user-select: none;
}

#map:active { cursor: grabbing }
#map:focus-visible { outline: 2px solid var(--gold); outline-offset: -4px }

.map-buttons { position: absolute; right: 12px; bottom: 12px; display: grid; gap: 6px }
.map-buttons button { background: #0c1a16d9; border: 1px solid #ffffff30; color: var(--paper) }
.map-buttons button:hover { background: #2b4d42 }

@media (max-width: 860px) {
  .map { height: clamp(250px, 100svh - 600px, 36svh) }
  .map-buttons { right: 8px; bottom: 8px; gap: 4px }
}

/* The tray stays at the top of the window here, so the map is scrolled clear of it at its tallest. */
@media (max-width: 860px) and (min-height: 600px) {
  #tree { scroll-margin-top: 240px }
}
