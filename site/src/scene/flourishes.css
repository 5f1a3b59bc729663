.track {
  fill: none;
  stroke: #2b2350;
  stroke-opacity: 0.13;
  stroke-width: 9;
  stroke-linecap: round;
  stroke-linejoin: round;
}

.breast { fill: #b4b8cc; stroke: #565a75; stroke-width: 1.5 }
.nape { fill: #5d7f8c }
.wings { fill: #e3e5ef; stroke: #565a75; stroke-width: 1.5; visibility: hidden }
.flown .pigeon { opacity: 0; animation: take-off 1.5s ease-in }
.flown .wings { visibility: visible; animation: flap 0.12s 14 alternate }

@keyframes take-off {
  0%, 75% { opacity: 1 }
  100% { translate: 800px 0; scale: 2.4 }
}

@keyframes flap {
  to { scale: 1 0.3 }
}

.callout {
  stroke: var(--ink);
  stroke-width: 10;
  stroke-linejoin: round;
  paint-order: stroke;
  font-size: 54px;
  font-weight: 800;
  text-anchor: middle;
  animation: call-out 1.1s ease-out forwards;
}

.thud { fill: #fff; font-size: 42px }
.boing { fill: var(--bounce) }
.bang { fill: #ffa23a }
.pop { fill: #ff8fab }
.snap { fill: #6fe39a }
.cheer { fill: var(--amber); font-size: 76px }

@keyframes call-out {
  0% { scale: 0.4 }
  12% { scale: 1.1 }
  22% { scale: 1 }
  70% { opacity: 1 }
  100% { translate: 0 -40px; opacity: 0 }
}

.scrap { opacity: 0; animation: scatter 1.6s cubic-bezier(0.1, 0.8, 0.3, 1) }
.scrap-0 { fill: var(--amber) }
.scrap-1 { fill: var(--bike) }
.scrap-2 { fill: #ff8fab }

@keyframes scatter {
  0%, 85% { opacity: 1 }
  100% { translate: 330px 0; rotate: 400deg }
}
