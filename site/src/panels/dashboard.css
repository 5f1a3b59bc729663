/* The dashboard has to fit the window, so it and its panels are sized in pixels, and don't grow
   with the browser's text. The camera counts on that too. */
.dashboard {
  position: absolute;
  inset: 12px;
  display: grid;
  grid-template: auto 1fr / auto auto;
  justify-content: space-between;
  align-items: start;
  gap: 8px;
  -webkit-user-select: none;
  user-select: none;
}

.departures {
  padding: 9.6px 16px 6.4px;
  border-radius: 10px;
  background: var(--ink);
  color: var(--amber);
  font-family: ui-monospace, "DejaVu Sans Mono", monospace;
}

.departures h1 {
  margin: 0;
  color: var(--paper);
  font: inherit;
  font-size: 13.6px;
  font-weight: 700;
}
.departures p { margin: 0; font-size: 12px }
.departures .clock { font-size: 41.6px; font-weight: 700; line-height: 1.1 }
.clock.urgent { color: #ff8a9e }

.corner { display: flex; align-items: start; gap: 6.4px }
.buttons { display: grid; gap: 6.4px }
.buttons button {
  --size: 32px;
  width: var(--size);
  min-height: var(--size);
  border: 0;
  border-radius: 6px;
  background: var(--ink);
  color: var(--paper);
  font-size: 14px;
  touch-action: none;
}

/* Mute's icon changes, and a finger that had landed on the old one wouldn't be heard to lift. */
.buttons :global(svg) { font-size: inherit; pointer-events: none }

@media (any-pointer: coarse) {
  .buttons button { --size: 44px; font-size: 16px }
}

.bottom {
  position: absolute;
  inset: auto 0 0;
  display: grid;
  grid-template: "steering coach pedals" 1fr "steering gauges pedals" / auto 1fr auto;
  place-items: end center;
  gap: 6.4px;
}

.coach {
  grid-area: coach;
  margin: 0;
  padding: 4.8px 14.4px;
  border: 2px solid var(--ink);
  border-radius: 16px;
  background: var(--paper);
  color: var(--ink);
  font-size: 15.2px;
  font-weight: 600;
  text-align: center;
}

@media (orientation: portrait) {
  .bottom { grid-template: "coach coach" "gauges gauges" "steering pedals" / 2fr 3fr }
}

@media (max-width: 700px), (max-height: 500px),
  (any-pointer: coarse) and (orientation: landscape) and (width < 800px) {
  .dashboard { inset: 6.4px }
  .departures { padding: 6.4px 9.6px 3.2px }
  .departures h1 { font-size: 11.2px }
  .departures .clock { font-size: 27.2px }
  .coach { padding: 2.4px 9.6px; font-size: 12px }
}
