stop { transition: stop-color 1s, stop-opacity 1s }
.ripple { fill: none; stroke: #ffe9c4; stroke-opacity: 0.1; stroke-width: 2; stroke-linecap: round }
.cracks { fill: none; stroke-width: 1.3; opacity: 0.7 }
.puddle { fill: #7fb2c0; opacity: 0.35 }
.puddle ellipse { transition: rx 1s, ry 1s, cx 1s, cy 1s }
