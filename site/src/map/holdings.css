.holder { transition: transform 0.8s; cursor: pointer }
.holder text { paint-order: stroke; stroke: var(--ink); stroke-width: 4; stroke-linejoin: round }
.name { font-size: 24px; font-weight: 700 }
.beds { font-size: 19px; fill: var(--sheet) }

.plot { fill: #4a5a26; fill-opacity: 0.75; transition: fill 1.5s }
.ripe { fill: #b07e1c; fill-opacity: 0.9 }
.plot, .crop { animation: grow 1s }

@keyframes grow { from { opacity: 0 } }
