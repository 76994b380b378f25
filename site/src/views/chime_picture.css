.shade { stop-color: var(--metal-shade) }
.body { stop-color: var(--metal-body) }
.shine { stop-color: var(--metal-shine) }
.metal { fill: url(#metal) }

.cord { fill: none; stroke: #ecdcc0; stroke-width: 1.3; stroke-opacity: 0.75 }
.pin { stroke: #fff3dc; stroke-width: 4; stroke-linecap: round }
.grain { fill: none; stroke: #4a2a16; stroke-width: 1.5; stroke-opacity: 0.35; stroke-linecap: round }
.stamp { font-size: 16px; font-weight: 700; fill: #1c1622; dominant-baseline: central }
