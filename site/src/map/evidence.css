.sprouting { animation: sprout 0.9s cubic-bezier(0.3, 1.4, 0.5, 1) }
.halo { fill: #f6e7c0; opacity: 0.72; transition: opacity 0.2s }
.sign { cursor: pointer }
.sign:hover .halo { opacity: 1 }
.spot { fill: #fff; stroke: var(--ink); stroke-width: 2 }

@keyframes sprout { from { transform: scale(0) } }
