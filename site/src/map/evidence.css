.sprouting { animation: sprout 0.9s cubic-bezier(0.3, 1.4, 0.5, 1) }
.halo { fill: #fff3d0; opacity: 0.16; transition: opacity 0.2s }
.spot { fill: #fff; stroke: var(--ink); stroke-width: 2 }

@keyframes sprout { from { transform: scale(0) } }
