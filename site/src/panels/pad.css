.pad { display: none; gap: 0.4rem; align-self: end }
.steering { grid-area: steering; grid-auto-flow: column; justify-self: start }
.pedals { grid-area: pedals; grid-template: "burst pedal" "brake pedal"; justify-self: end }

.thumb {
  display: grid;
  place-items: center;
  width: 4.6rem;
  min-height: 3rem;
  border: 3px solid var(--ink);
  border-radius: 1rem;
  background: rgb(255 247 227 / 0.85);
  color: var(--ink);
  font-weight: 800;
  text-align: center;
  touch-action: none;
}

.thumb :global(svg) { width: 2rem; height: 2rem }
.left, .right { height: 5rem }
.pedal { grid-area: pedal }
.brake { grid-area: brake }
.burst { grid-area: burst }
.thumb.held { background: var(--bike) }

@media (any-pointer: coarse) {
  .pad { display: grid }
}
