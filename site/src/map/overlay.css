.labels { position: absolute; inset: 0; pointer-events: none }

.marks {
  position: absolute;
  translate: -50% -50%;
  padding: 2px 7px;
  border: 1px solid #ffffff2e;
  background: #0c1a16e6;
  color: #fdf1cf;
  border-radius: 9px;
  font-size: 0.8rem;
  line-height: 1.15;
  text-align: center;
  white-space: nowrap;
  animation: fade-in 0.4s;
}

/* The most of the map that the trail can cover. A long one has smaller pictures, so it's lower. */
.trail-room {
  --trail-picture: 46px;
  --trail-padding: 5px;
  position: absolute;
  inset: auto 60px 10px 10px;
  height: calc(var(--trail-picture) + 2 * var(--trail-padding));
  pointer-events: none;
}

.trail {
  position: absolute;
  bottom: 0;
  left: 0;
  max-width: 100%;
  padding: var(--trail-padding);
  border-radius: 30px;
  background: #0c1a16e6;
  display: flex;
  gap: 4px;
  pointer-events: auto;
}

.trail button {
  flex: 0 1 auto;
  width: var(--trail-picture);
  min-width: 0;
  min-height: 0;
  align-self: center;
  padding: 1px;
  border-radius: 50%;
  background: var(--paper);
  animation: fade-in 0.4s;
}

.trail button:hover { background: white }
.trail button[aria-current] { box-shadow: 0 0 0 3px var(--gold) }

.pin {
  --pin-color: var(--gold);
  position: absolute;
  width: 62px;
  padding: 3px;
  translate: -50% calc(-100% - 10px);
  border: 3px solid var(--pin-color);
  border-radius: 50%;
  background: var(--ivory);
  animation: fade-in 0.3s 0.5s backwards;
}

.pin.pinned { --pin-color: var(--pinned) }

.pin::after {
  content: "";
  position: absolute;
  top: 100%;
  left: calc(50% - 7px);
  border: 7px solid transparent;
  border-top: 13px solid var(--pin-color);
}

.meeting {
  position: absolute;
  translate: -50% -50%;
  aspect-ratio: 1;
  border: 4px solid var(--meeting);
  border-radius: 50%;
  box-shadow: 0 0 0 2px var(--night), 0 0 14px 3px var(--meeting);
}

.meeting span {
  position: absolute;
  top: 100%;
  left: 50%;
  translate: -50%;
  padding: 1px 8px;
  border-radius: 9px;
  background: var(--meeting);
  color: var(--night);
  font-size: 0.8rem;
  font-weight: 700;
  line-height: 1.25;
  white-space: nowrap;
}

@media (max-width: 860px) {
  .marks, .meeting span { font-size: 0.7rem }
  .trail-room { --trail-picture: 32px; --trail-padding: 4px }
  .trail { gap: 2px }
  .pin { width: 44px }
}
