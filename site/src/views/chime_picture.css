.shade { stop-color: var(--metal-shade) }
.body { stop-color: var(--metal-body) }
.shine { stop-color: var(--metal-shine) }
.metal { fill: url(#metal) }

.cord { fill: none; stroke: #ecdcc0; stroke-width: 1.3; stroke-opacity: 0.75 }
.pin { stroke: #fff3dc; stroke-width: 4; stroke-linecap: round }

.grain {
  fill: none;
  stroke: #4a2a16;
  stroke-width: 1.5;
  stroke-opacity: 0.35;
  stroke-linecap: round;
}

.stamp { font-size: 16px; font-weight: 700; fill: #1c1622; dominant-baseline: central }

.glow {
  fill: oklch(0.78 0.17 var(--hue));
  stroke: oklch(0.8 0.17 var(--hue) / 0.35);
  stroke-width: 14;
  opacity: 0;
  animation: glow cubic-bezier(0.1, 0.9, 0.2, 1);
}

@keyframes glow {
  from { opacity: calc(0.5 + var(--loudness) / 4) }
}

.mallet { transform-origin: 150px 0; opacity: 0; animation: rebound 0.5s ease-out }

@keyframes rebound {
  from, 50% { opacity: 1 }
  to { rotate: 30deg }
}

.floating-note {
  --away: 1;
  fill: oklch(0.88 0.12 var(--hue));
  font: italic 34px var(--font-heading);
  text-anchor: middle;
  opacity: 0;
  animation: float-off 2.4s ease-out;
}

.floating-note.leftward { --away: -1 }

@keyframes float-off {
  15%, 50% { opacity: 1 }
  to { translate: calc(var(--away) * 220px) -170px }
}

@media (prefers-reduced-motion: reduce) {
  .floating-note { animation: none }
}
