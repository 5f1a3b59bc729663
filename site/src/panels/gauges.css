.gauges {
  grid-area: gauges;
  display: grid;
  grid-template-columns: repeat(6, 1fr);
  gap: 0.3rem 1.1rem;
  width: min(100%, 54rem);
  padding: 0.55rem 1rem 0.4rem;
  border-radius: 10px;
  background: var(--ink);
  color: var(--paper);
}

.gauge {
  display: grid;
  grid-template-columns: 1fr auto;
  gap: 0.15rem;
  min-width: 0;
  font-size: 0.85rem;
  line-height: 1.2;
  white-space: nowrap;
}

.gauge span { font-weight: 600 }
.gauge b { font-variant-numeric: tabular-nums }
.gauge small { grid-column: 1 / -1; color: var(--state); font-size: 0.75rem }
.bump { --state: #fff }
.legs { --state: var(--bike) }

.bar {
  position: relative;
  grid-column: 1 / -1;
  height: 10px;
  border-radius: 3px;
  background: #4a4563;
}
.bar i { display: block; height: 100%; border-radius: 3px; background: var(--state) }
.bar u {
  position: absolute;
  top: -3px;
  bottom: -3px;
  width: 3px;
  margin-left: -1px;
  background: #fff;
}
.hold .bar i { transition: width 0.15s }
.hold.open .bar { outline: 1px dashed var(--state); background: none }
.rattling span { animation: shiver 0.14s steps(2, jump-none) infinite }
.beaten small { font-weight: 800 }

@keyframes shiver {
  from { translate: -1px 0.5px }
  to { translate: 1px -0.5px }
}

@media (max-width: 1000px),
  (any-pointer: coarse) and (orientation: landscape) and (max-width: 1080px) {
  .gauges {
    grid-template-columns: repeat(3, 1fr) 1.5fr 1fr 1fr;
    column-gap: 0.7rem;
    padding: 0.35rem 0.6rem 0.2rem;
  }
  .gauge { font-size: 0.7rem }
  .gauge small { font-size: 0.65rem }
}

@media (max-width: 700px) {
  /* The first column has to hold "front wheel is up". */
  .gauges { grid-template-columns: minmax(4.75rem, 1fr) 1fr 1fr; column-gap: 0.5rem }
}

/* Between the thumb pads, six gauges in a row are too narrow for their words to be on one line. */
@media (any-pointer: coarse) and (orientation: landscape) and (700px < width < 800px) {
  .gauges { grid-template-columns: repeat(3, 1fr) 1.55fr 1.15fr 0.9fr; column-gap: 0.6rem }
  .gauge { font-size: 0.65rem }
  .gauge small { min-height: 2.4em; white-space: normal }
}
