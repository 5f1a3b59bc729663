.ground-road { fill: #646a7c }
.ground-cobbles { fill: url(#cobbles) }
.ground-grass { fill: url(#grass) }
.ground-platform { fill: url(#platform) }
.ground-strip { fill: url(#strip) }

.lanes, .gutters, .curbs { fill: none }
.lanes { stroke: #8e93a3; stroke-width: 7 }
.gutters { stroke: #3d4253; stroke-width: 24; stroke-linecap: square }
.curbs { stroke: #fff7e3; stroke-width: 14; stroke-dasharray: 26 4; stroke-dashoffset: -2 }

.warning {
  fill: #8f8a94;
  font-size: 44px;
  font-weight: 800;
  letter-spacing: 8px;
  text-anchor: middle;
}

.dots {
  fill: none;
  stroke: #ff6f91;
  stroke-width: 11;
  stroke-linecap: round;
  stroke-dasharray: 1 39;
}
