.dashboard {
  position: absolute;
  inset: 0.75rem;
  display: grid;
  grid-template: auto 1fr / auto auto;
  justify-content: space-between;
  align-items: start;
  gap: 0.5rem;
  user-select: none;
}

.departures {
  padding: 0.6rem 1rem 0.4rem;
  border-radius: 10px;
  background: var(--ink);
  color: var(--amber);
  font-family: ui-monospace, "DejaVu Sans Mono", monospace;
}

.departures h1 { margin: 0; color: var(--paper); font: inherit; font-size: 0.85rem; font-weight: 700 }
.departures p { margin: 0; font-size: 0.75rem }
.departures .clock { font-size: 2.6rem; font-weight: 700; line-height: 1.1 }
.clock.urgent { color: #ff8a9e }

.corner { display: flex; align-items: start; gap: 0.4rem }
.buttons { display: grid; gap: 0.4rem }
.buttons button { border: 0; background: var(--ink); color: var(--paper) }

.bottom {
  position: absolute;
  inset: auto 0 0;
  display: grid;
  justify-items: center;
  gap: 0.4rem;
}

.coach {
  margin: 0;
  padding: 0.3rem 0.9rem;
  border: 2px solid var(--ink);
  border-radius: 1rem;
  background: var(--paper);
  color: var(--ink);
  font-size: 0.95rem;
  font-weight: 600;
  text-align: center;
}
