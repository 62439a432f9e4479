.painted { stroke: var(--ink); stroke-width: 1.3; stroke-linejoin: round; stroke-linecap: round }
.shore { stroke: #cfe6e0; stroke-width: 4 }
.dike { fill: #d3b076; stroke: var(--ink); stroke-width: 1.5 }
.tick { stroke: var(--ink); stroke-width: 1.2 }
.knots { font-size: 17px; text-anchor: middle; fill: var(--ink) }
.compass { font-size: 19px; font-style: italic; fill: var(--ink) }
