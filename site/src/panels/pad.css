.pad { display: none; gap: 0.4rem; align-self: end }
.steering { grid-area: steering; grid-auto-flow: column; justify-self: start }
.pedals {
  grid-area: pedals;
  grid-template: "bounce burst pedal" "bounce brake pedal";
  justify-self: end;
}

/* The five columns of buttons share what the gaps, and any gauges between the pads, leave over. */
.thumb {
  --taken: 33rem;
  --width: clamp(3.5rem, (100vw - var(--taken)) / 5, 4.6rem);
  display: grid;
  place-items: center;
  width: var(--width);
  min-height: 3rem;
  padding: 0;
  border: 3px solid var(--ink);
  border-radius: 1rem;
  background: rgb(255 247 227 / 0.85);
  color: var(--ink);
  font-size: calc(var(--width) / 4.6);
  font-weight: 800;
  text-align: center;
  touch-action: none;
}

.thumb :global(svg) { width: 2rem; height: 2rem }
.left, .right { height: 5rem }
.pedal { grid-area: pedal }
.brake { grid-area: brake }
.burst { grid-area: burst }
.bounce { grid-area: bounce }
.thumb.held { background: var(--bike) }

@media (max-width: 700px) {
  .thumb { --taken: 18rem }
}

@media (orientation: portrait) {
  .thumb { --taken: 2.4rem }
}

@media (any-pointer: coarse) {
  .pad { display: grid }
}
