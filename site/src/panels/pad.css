.pad { display: none; gap: 6.4px; align-self: end }
.steering { grid-area: steering; grid-auto-flow: column; justify-self: start }
.pedals {
  grid-area: pedals;
  grid-template: "bounce burst pedal" "bounce brake pedal";
  justify-self: end;
}

/* The five columns of buttons share what the gaps, and any gauges between the pads, leave over. */
.thumb {
  --taken: 528px;
  --narrowest: 56px;
  --width: clamp(var(--narrowest), (100vw - var(--taken)) / 5, 73.6px);
  display: grid;
  place-items: center;
  width: var(--width);
  min-height: 48px;
  padding: 0;
  border: 3px solid var(--ink);
  border-radius: 16px;
  background: rgb(255 247 227 / 0.85);
  color: var(--ink);
  font-size: calc(var(--width) / 4.6);
  font-weight: 800;
  text-align: center;
  touch-action: none;
}

.thumb :global(svg) { width: 32px; height: 32px }
.left, .right { height: 80px }
.pedal { grid-area: pedal }
.brake { grid-area: brake }
.burst { grid-area: burst }
.bounce { grid-area: bounce }
.thumb.held { background: var(--bike) }

@media (max-width: 700px) {
  .thumb { --taken: 288px }
}

@media (orientation: portrait) {
  .thumb { --taken: 38.4px; --narrowest: 40px }
}

@media (any-pointer: coarse) {
  .pad { display: grid }
}
