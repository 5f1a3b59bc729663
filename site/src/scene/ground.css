.ground-road { fill: #646a7c }
.ground-cobbles { fill: url(#cobbles) }
.ground-grass { fill: url(#grass) }
.ground-platform { fill: #d5d2cb }
.ground-strip { fill: url(#strip) }

.lanes, .gutters, .curbs, .chalk { fill: none }
.lanes { stroke: #8e93a3; stroke-width: 7 }
.gutters { stroke: #3d4253; stroke-width: 24; stroke-linecap: square }
.curbs { stroke: #fff7e3; stroke-width: 14; stroke-dasharray: 26 4; stroke-dashoffset: -2 }

.chalk {
  stroke: #ff6f91;
  stroke-width: 11;
  stroke-linecap: round;
  stroke-dasharray: 1 39;
}
