.shadows { fill: #2b2350; fill-opacity: 0.2 }
.shade { fill: #2b2350; fill-opacity: 0.15 }
.sunlit { fill: #fff3d0; fill-opacity: 0.2 }

.solid { fill: #3a3348 }
.solid.hedge, .solid.tree, .solid.park_tree { fill: #3b7449 }
.solid.water { fill: #7b7382 }
.solid.bench { fill: #7d5236 }

.leaves { fill: url(#leaves) }
.ripples { fill: url(#ripples) }
.slats { fill: #c08b58 }

.roof { stroke: #3a3348; stroke-width: 5 }
.roof-0 { fill: #c9795d }
.roof-1 { fill: #b5654f }
.roof-2 { fill: #7e87a6 }
.roof-3 { fill: #cf9468 }
.roof-4 { fill: #9a7686 }
.ridge { stroke: #3a3348; stroke-width: 7; stroke-opacity: 0.35 }
.skylight { fill: #a9cfe0; stroke: #4c4258; stroke-width: 5 }
.chimney { fill: #ead9bd; stroke: #4c4258; stroke-width: 3 }
.flues { stroke: #5b4148; stroke-width: 16; stroke-linecap: round }

.paint-0 { fill: #e2574c }
.paint-1 { fill: #4d8fd1 }
.paint-2 { fill: #e8a33d }
.paint-3 { fill: #62a87c }
.glass { fill: #2e3550 }
.lamps { stroke: #fff7e3; stroke-width: 9; stroke-linecap: round }

.crown-0 { fill: #58a05f }
.crown-1 { fill: #74ad54 }
.crown-2 { fill: #e59ab0 }

.lawn { fill: #86b265; stroke: #47804f; stroke-width: 20 }
.pond { fill: #5fa9c2; stroke: #d9cfb8; stroke-width: 10 }
.beds { stroke: #e7a3b5; stroke-width: 24; stroke-linecap: round; stroke-dasharray: 0 30 }
.parasol { fill: none; stroke: #fff7e3; stroke-width: 60; stroke-dasharray: 23.56 }
