.gauges {
  grid-area: gauges;
  display: grid;
  grid-template-columns: repeat(6, 1fr);
  gap: calc(0.3 * var(--unit)) calc(1.1 * var(--unit));
  width: min(100%, 54 * var(--unit));
  padding: calc(0.55 * var(--unit)) var(--unit) var(--space);
  border-radius: 10px;
  background: var(--ink);
  color: var(--paper);
}

.gauge {
  display: grid;
  grid-template-columns: 1fr auto;
  gap: calc(0.15 * var(--unit));
  min-width: 0;
  font-size: var(--words);
  line-height: 1.2;
  white-space: nowrap;
}

.gauge span { font-weight: 600 }
.gauge b { font-variant-numeric: tabular-nums }
.gauge small { grid-column: 1 / -1; color: var(--state); font-size: var(--words-small) }
.bump { --state: #fff }
.legs { --state: var(--bike) }

.bar {
  position: relative;
  grid-column: 1 / -1;
  height: 10px;
  border-radius: 3px;
  background: #4a4563;
}
.bar i { display: block; height: 100%; border-radius: 3px; background: var(--state) }
.bar u {
  position: absolute;
  top: -3px;
  bottom: -3px;
  width: 3px;
  margin-left: -1px;
  background: #fff;
}
.hold .bar i { transition: width 0.15s }
.hold.open .bar { outline: 1px dashed var(--state); background: none }
.rattling span { animation: shiver 0.14s steps(2, jump-none) infinite }
.beaten small { font-weight: 800 }

@keyframes shiver {
  from { translate: -1px 0.5px }
  to { translate: 1px -0.5px }
}

@media (max-width: 1000px),
  (any-pointer: coarse) and (orientation: landscape) and (max-width: 1080px) {
  .gauges {
    grid-template-columns: repeat(3, 1fr) 1.5fr 1fr 1fr;
    column-gap: calc(0.7 * var(--unit));
    padding: calc(0.35 * var(--unit)) var(--space-large) var(--space-small);
  }
  .gauge { font-size: var(--words-smaller) }
  .gauge small { font-size: var(--words-smallest) }
}

@media (max-width: 700px) {
  /* The first column has to hold "front wheel is up". */
  .gauges { grid-template-columns: minmax(76px, 1fr) 1fr 1fr; column-gap: 8px }
}

/* Between the thumb pads, six gauges in a row are too narrow for their words to be on one line. */
@media (any-pointer: coarse) and (orientation: landscape) and (700px < width < 800px) {
  .gauges {
    grid-template-columns: repeat(3, 1fr) 1.55fr 1.15fr 0.9fr;
    column-gap: var(--space-large);
  }
  .gauge { font-size: var(--words-smallest) }
  .gauge small { min-height: 2.4em; white-space: normal }
}
