.map { display: block; width: 100%; max-height: max(38vh, 17rem); flex: none; user-select: none }
text { text-anchor: middle; dominant-baseline: central; font-size: 13px; font-weight: 700 }

.striker { fill: #cf955c14; stroke: #cf955c40 }

.arrow { color: oklch(0.8 0.13 var(--hue)); fill: currentColor }
.arrow path { fill: none; stroke: currentColor }

.arrow text {
  fill: white;
  stroke: #1b1830;
  stroke-width: 5;
  stroke-linejoin: round;
  paint-order: stroke;
}

.note { cursor: pointer; outline: none; fill: oklch(0.8 0.13 var(--hue)) }
.note text { fill: #1b1626; font-size: 14px }
.note:is(:hover, [aria-pressed=true]) .disc { stroke: white; stroke-width: 3 }
.note:focus-visible .disc { stroke: white; stroke-width: 4; stroke-dasharray: 5 3 }

.ripple { opacity: 0; pointer-events: none; animation: ripple 0.9s ease-out }

@keyframes ripple {
  from { opacity: 0.7 }
  to { scale: 2.1 }
}
