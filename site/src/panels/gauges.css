.gauges {
  grid-area: gauges;
  display: grid;
  grid-template-columns: repeat(6, 1fr);
  gap: 4.8px 17.6px;
  width: min(100%, 864px);
  padding: 8.8px 16px 6.4px;
  border-radius: 10px;
  background: var(--ink);
  color: var(--paper);
}

.gauge {
  display: grid;
  grid-template-columns: 1fr auto;
  gap: 2.4px;
  min-width: 0;
  font-size: 13.6px;
  line-height: 1.2;
  white-space: nowrap;
}

.gauge span { font-weight: 600 }
.gauge b { font-variant-numeric: tabular-nums }
.gauge small { grid-column: 1 / -1; color: var(--state); font-size: 12px }
.bump { --state: #fff }
.legs { --state: var(--bike) }

.bar {
  position: relative;
  grid-column: 1 / -1;
  height: 10px;
  border-radius: 3px;
  background: #4a4563;
}
.bar i { display: block; height: 100%; border-radius: 3px; background: var(--state) }
.bar u {
  position: absolute;
  top: -3px;
  bottom: -3px;
  width: 3px;
  margin-left: -1px;
  background: #fff;
}
.hold .bar i { transition: width 0.15s }
.hold.open .bar { outline: 1px dashed var(--state); background: none }
.rattling span { animation: shiver 0.14s steps(2, jump-none) infinite }
.beaten small { font-weight: 800 }

@keyframes shiver {
  from { translate: -1px 0.5px }
  to { translate: 1px -0.5px }
}

@media (max-width: 1000px),
  (any-pointer: coarse) and (orientation: landscape) and (max-width: 1080px) {
  .gauges {
    grid-template-columns: repeat(3, 1fr) 1.5fr 1fr 1fr;
    column-gap: 11.2px;
    padding: 5.6px 9.6px 3.2px;
  }
  .gauge { font-size: 11.2px }
  .gauge small { font-size: 10.4px }
}

@media (max-width: 700px) {
  /* The first column has to hold "front wheel is up". */
  .gauges { grid-template-columns: minmax(76px, 1fr) 1fr 1fr; column-gap: 8px }
}

/* Between the thumb pads, six gauges in a row are too narrow for their words to be on one line. */
@media (any-pointer: coarse) and (orientation: landscape) and (700px < width < 800px) {
  .gauges { grid-template-columns: repeat(3, 1fr) 1.55fr 1.15fr 0.9fr; column-gap: 9.6px }
  .gauge { font-size: 10.4px }
  .gauge small { min-height: 2.4em; white-space: normal }
}
