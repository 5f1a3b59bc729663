.shadow { stroke: #2b2350; stroke-opacity: 0.25; stroke-width: 20; stroke-linecap: round }
.part { stroke: var(--ink) }

.paint.wheel { stroke: #4a4659 }
.paint.tube, .paint.hinge { stroke: var(--bike) }
.paint.bars { stroke: #eef1f5 }
.paint.bag { stroke: #a8622f }
.paint.leg { stroke: #4b5a8a }
.paint.arm, .paint.body { stroke: #ff6a4d }
.paint.head { stroke: #3b3650 }

.trim.wheel { stroke: #d9dce4; stroke-dasharray: 4 5 }
.trim.bag { stroke: #e0a569; stroke-dasharray: 5 12 }

.crown { fill: #4d4766; stroke: #ffc93c; stroke-width: 3 }
.shine { fill: #8d86ab }

.lamp { fill: var(--state); stroke: var(--ink); stroke-width: 1.5 }

.sparks-edge { stroke: var(--ink); stroke-width: 7 }
.sparks { stroke: var(--amber); stroke-width: 4 }

.rattle {
  stroke-linecap: round;
  animation: rattle 0.2s steps(2, jump-none) infinite;
}

@keyframes rattle {
  from { transform: rotate(-12deg) scale(0.85) }
  to { transform: rotate(12deg) }
}
