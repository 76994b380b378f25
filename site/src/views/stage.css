.stage {
  position: relative;
  overflow: hidden;
  user-select: none;
  background: linear-gradient(#151a3c, #35336a 28%, #85527f 50%, #e88a6c 66%, #f7b777 74%);
}

.stage > :global(svg) { position: absolute; inset: 0; width: 100%; height: 100% }

/* A finger fans the chime from side to side, and still scrolls the page up and down. */
.scene { touch-action: pan-y pinch-zoom; will-change: transform }

.firefly { fill: #fff2b0; stroke: #ffe27a30; stroke-width: 8 }
.wisp { stroke: white; opacity: 0; animation: wisp 0.6s ease-out }

@keyframes wisp {
  from { opacity: 0.4; stroke-width: 9 }
}

.wind { position: absolute; bottom: 0.9rem; left: 50%; translate: -50%; width: max-content }
.wind .row { justify-content: center }

.wind p {
  margin: 0 0 0.5rem;
  text-align: center;
  font: italic 1rem var(--font-heading);
  text-shadow: 0 1px 6px black;
}
