.stage { position: absolute; inset: 0; width: 100%; height: 100%; background: #3a3348 }

.heading {
  fill: none;
  stroke: #0fb5a5;
  stroke-width: 7;
  stroke-linecap: round;
  stroke-linejoin: round;
}

.ring { fill: none }
.ring-track { stroke: var(--ink); stroke-opacity: 0.55; stroke-width: 24 }
.ring-fill { stroke: var(--bounce); stroke-width: 16 }

.leaving { animation: leave 7s 1.8s cubic-bezier(0.5, 0, 1, 0.8) forwards }

@keyframes leave {
  to { translate: 14000px 0 }
}
