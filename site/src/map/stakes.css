.stakes { cursor: pointer }
.ridge { stroke: var(--ink); stroke-width: 8 }
.cord { stroke: #e9c887; stroke-width: 2.5 }

.stake path {
  fill: #fbf0d2;
  stroke: var(--ink);
  stroke-width: 1.8;
  stroke-linejoin: round;
  animation: drive 0.3s ease-in;
}

.rope, .handle { cursor: ns-resize }
.reach { fill: transparent; stroke: transparent; stroke-width: 34 }
.rope path { stroke-linecap: round }
.shadow { stroke: var(--ink); stroke-width: 8 }
.strand { stroke: var(--gold); stroke-width: 4.5 }
.knotted { stroke: #f6d373; stroke-width: 10; stroke-dasharray: 0 35 }
.knob { fill: var(--ochre); stroke: var(--sheet); stroke-width: 3 }
.handle text { font-size: 21px; font-weight: 700; text-anchor: middle; fill: white }

@keyframes drive { from { transform: translateY(-30px); opacity: 0 } }
