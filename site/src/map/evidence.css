.sprouting { animation: sprout 0.9s cubic-bezier(0.3, 1.4, 0.5, 1) }
.halo { fill: #f6e7c0; opacity: 0.72; transition: opacity 0.2s }
.sign { cursor: pointer }
.sign:hover .halo { opacity: 1 }
.spot { fill: #fff; stroke: var(--ink); stroke-width: 2 }

.old-line {
  stroke: white;
  stroke-width: 4.5;
  stroke-dasharray: 0 9;
  stroke-linecap: round;
  animation: surface 1s;
}

.lost-strip { fill: #0d2f44b0; stroke: #cfe6e0; stroke-width: 1.5; animation: surface 2s }
.lost { font-size: 24px; font-style: italic; text-anchor: middle; fill: white }

@keyframes surface { from { opacity: 0 } }
@keyframes sprout { from { transform: scale(0) } }
