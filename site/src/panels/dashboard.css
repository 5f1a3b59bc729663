/* The dashboard has to fit the window, so its panels mustn't grow with the browser's text. They use
   --unit, which is the usual text size, where other styles would use a rem. `dashboard_depth` in
   rules/camera.stet adds up their heights, so keep it in step. */
.dashboard {
  --unit: 16px;

  --space-small: calc(0.2 * var(--unit));
  --space: calc(0.4 * var(--unit));
  --space-large: calc(0.6 * var(--unit));

  --words: calc(0.85 * var(--unit));
  --words-small: calc(0.75 * var(--unit));
  --words-smaller: calc(0.7 * var(--unit));
  --words-smallest: calc(0.65 * var(--unit));

  position: absolute;
  inset: 12px;
  display: grid;
  grid-template: auto 1fr / auto auto;
  justify-content: space-between;
  align-items: start;
  gap: 8px;
  -webkit-user-select: none;
  user-select: none;
}

.departures {
  padding: var(--space-large) var(--unit) var(--space);
  border-radius: 10px;
  background: var(--ink);
  color: var(--amber);
  font-family: ui-monospace, "DejaVu Sans Mono", monospace;
}

.departures h1 {
  margin: 0;
  color: var(--paper);
  font: inherit;
  font-size: var(--words);
  font-weight: 700;
}
.departures p { margin: 0; font-size: var(--words-small) }
.departures .clock { font-size: calc(2.6 * var(--unit)); font-weight: 700; line-height: 1.1 }
.clock.urgent { color: #ff8a9e }

.corner { display: flex; align-items: start; gap: var(--space) }
.buttons { display: grid; gap: var(--space) }
.buttons button {
  --size: 32px;
  width: var(--size);
  min-height: var(--size);
  border: 0;
  border-radius: 6px;
  background: var(--ink);
  color: var(--paper);
  font-size: 14px;
  touch-action: none;
}

/* Mute's icon changes, and a finger that had landed on the old one wouldn't be heard to lift. */
.buttons :global(svg) { font-size: inherit; pointer-events: none }

@media (any-pointer: coarse) {
  .buttons button { --size: 44px; font-size: 16px }
}

.bottom {
  position: absolute;
  inset: auto 0 0;
  display: grid;
  grid-template: "steering coach pedals" 1fr "steering gauges pedals" / auto 1fr auto;
  place-items: end center;
  gap: var(--space);
}

.coach {
  grid-area: coach;
  margin: 0;
  padding: calc(0.3 * var(--unit)) calc(0.9 * var(--unit));
  border: 2px solid var(--ink);
  border-radius: 16px;
  background: var(--paper);
  color: var(--ink);
  font-size: calc(0.95 * var(--unit));
  font-weight: 600;
  text-align: center;
}

@media (orientation: portrait) {
  .bottom { grid-template: "coach coach" "gauges gauges" "steering pedals" / 2fr 3fr }
}

@media (max-width: 700px), (max-height: 500px),
  (any-pointer: coarse) and (orientation: landscape) and (width < 800px) {
  .dashboard { inset: var(--space) }
  .departures { padding: var(--space) var(--space-large) var(--space-small) }
  .departures h1 { font-size: var(--words-smaller) }
  .departures .clock { font-size: calc(1.7 * var(--unit)) }
  .coach { padding: calc(0.15 * var(--unit)) var(--space-large); font-size: var(--words-small) }
}
