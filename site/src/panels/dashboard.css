.dashboard {
  position: absolute;
  inset: 0.75rem;
  display: grid;
  grid-template: auto 1fr / auto auto;
  justify-content: space-between;
  align-items: start;
  gap: 0.5rem;
  -webkit-user-select: none;
  user-select: none;
}

.departures {
  padding: 0.6rem 1rem 0.4rem;
  border-radius: 10px;
  background: var(--ink);
  color: var(--amber);
  font-family: ui-monospace, "DejaVu Sans Mono", monospace;
}

.departures h1 {
  margin: 0;
  color: var(--paper);
  font: inherit;
  font-size: 0.85rem;
  font-weight: 700;
}
.departures p { margin: 0; font-size: 0.75rem }
.departures .clock { font-size: 2.6rem; font-weight: 700; line-height: 1.1 }
.clock.urgent { color: #ff8a9e }

.corner { display: flex; align-items: start; gap: 0.4rem }
.buttons { display: grid; gap: 0.4rem }
.buttons button { border: 0; background: var(--ink); color: var(--paper) }

.bottom {
  position: absolute;
  inset: auto 0 0;
  display: grid;
  grid-template: "steering coach pedals" 1fr "steering gauges pedals" / auto 1fr auto;
  place-items: end center;
  gap: 0.4rem;
}

.coach {
  grid-area: coach;
  margin: 0;
  padding: 0.3rem 0.9rem;
  border: 2px solid var(--ink);
  border-radius: 1rem;
  background: var(--paper);
  color: var(--ink);
  font-size: 0.95rem;
  font-weight: 600;
  text-align: center;
}

@media (orientation: portrait) {
  .bottom { grid-template: "coach coach" "gauges gauges" "steering pedals" / 2fr 3fr }
}

@media (max-width: 700px), (max-height: 500px),
  (any-pointer: coarse) and (orientation: landscape) and (width < 800px) {
  .dashboard { inset: 0.4rem }
  .departures { padding: 0.4rem 0.6rem 0.2rem }
  .departures h1 { font-size: 0.7rem }
  .departures .clock { font-size: 1.7rem }
  .coach { padding: 0.15rem 0.6rem; font-size: 0.75rem }
}
