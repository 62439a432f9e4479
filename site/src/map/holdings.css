.holder { transition: transform 0.8s; cursor: pointer }
.holder text { paint-order: stroke; stroke: var(--ink); stroke-width: 4; stroke-linejoin: round }
.name { font-size: 24px; font-weight: 700 }
