.remembered, .memory-line, .memory-tag { pointer-events: none }
.remembered { fill-opacity: 0; transition: fill-opacity 0.3s }
.visited { fill-opacity: 0.22 }
.memory-line { stroke-linecap: round }
.memory-tag rect { stroke: var(--ink); stroke-width: 1.5 }
.memory-tag text { font-size: 17px; font-weight: 700; text-anchor: middle; fill: var(--ink) }
