.pad { display: none; gap: var(--space); align-self: end }
.steering { grid-area: steering; grid-auto-flow: column; justify-self: start }
.pedals {
  grid-area: pedals;
  grid-template: "bounce burst pedal" "bounce brake pedal";
  justify-self: end;
}

/* The five columns of buttons share the width that isn't --taken. Held sideways, that's 80px for
   each gauge in the row between the pads, and 48px for the two margins and five gaps, which need 45
   on a phone. A button's word is --unit high when the button is at its widest. */
.thumb {
  --gauges-across: 6;
  --taken: calc(var(--gauges-across) * 80px + 48px);
  --narrowest: 56px;
  --widest: calc(4.6 * var(--unit));
  --width: clamp(var(--narrowest), (100vw - var(--taken)) / 5, var(--widest));
  display: grid;
  place-items: center;
  width: var(--width);
  min-height: 48px;
  padding: 0;
  border: 3px solid var(--ink);
  border-radius: 16px;
  background: rgb(255 247 227 / 0.85);
  color: var(--ink);
  font-size: calc(var(--width) / 4.6);
  font-weight: 800;
  text-align: center;
  touch-action: none;
}

.thumb :global(svg) { width: 32px; height: 32px }
.left, .right { height: 80px }
.pedal { grid-area: pedal }
.brake { grid-area: brake }
.burst { grid-area: burst }
.bounce { grid-area: bounce }
.thumb.held { background: var(--bike) }

@media (max-width: 700px) {
  .thumb { --gauges-across: 3 }
}

/* Upright, the gauges are above the pads, which leaves only two margins and four gaps. */
@media (orientation: portrait) {
  .thumb { --taken: calc(6 * var(--space)); --narrowest: 40px }
}

@media (any-pointer: coarse) {
  .pad { display: grid }
}
