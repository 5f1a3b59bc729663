.minimap {
  width: clamp(104px, min(15vw, 26vh), 192px);
  border-radius: 10px;
  background: var(--ink);
}
.open-ground { fill: #5d5878 }
.train { stroke: #e2574c; stroke-width: 190 }
.route { fill: none; stroke: #ff9db4; stroke-width: 55; stroke-linejoin: round }
.marker { fill: var(--bike); stroke: #fff; stroke-width: 50 }
