.body { fill: #b8323f }
.roof { fill: #dcd8d6; stroke: #a49fa8; stroke-width: 10 }
.windows { stroke: #cfe8f2; stroke-width: 12; stroke-dasharray: 125 40 }
.floor { fill: #4a4c6b }
.mat { fill: none; stroke: #7c7fa6; stroke-width: 6; stroke-dasharray: 18 12 }
.notice {
  fill: #7c7fa6;
  font-size: 32px;
  font-weight: 800;
  letter-spacing: 2px;
  text-anchor: middle;
}
.beacon { fill: #7df0a2 }

.seat { fill: #3f8f9b }
.backrest { fill: #2d6f7d }
.paper { fill: #f7f1e3 }
.hair { fill: #5b3d33 }
.coat-0 { fill: #ef8f6e }
.coat-1 { fill: #d9d3f0 }
.coat-2 { fill: #28304f }
.coat-3 { fill: #b5d67b }

.leaves rect { fill: #ffd75e; stroke: #b8323f; stroke-width: 3 }
.leaves.shut rect { translate: var(--slide) 0; transition: translate 0.45s 0.25s ease-in }
