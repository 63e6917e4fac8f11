svg { width: 100%; max-height: 200mm; overflow: visible }
.edge { fill: none; stroke: #57534e; stroke-width: 0.6 }
.grid { stroke: #e2ddd5; stroke-width: 0.4 }
.stake :is(circle, path) { fill: var(--tint); stroke: #292524; stroke-width: 0.4 }
:is(.stake, .landmark) text { fill: #292524; font-size: 6px; text-anchor: middle }
.landmark circle { fill: white; stroke: #292524; stroke-width: 0.9 }
.landmark text { font-weight: 700 }
.key { font-size: 0.8125rem; text-align: center; white-space: pre-wrap }
