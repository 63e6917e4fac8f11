#map { width: 100%; height: 100%; overflow: visible; user-select: none; outline-offset: -2px }
#map:not(:focus-visible) { outline: none }
#map.drawing { cursor: crosshair }

/* A finger scrolls the page, unless it may be drawing or moving the selected plant. */
#map.drawing, #map.holding { touch-action: none }

.soil { fill: var(--soil); stroke: #c4ab82; stroke-width: 0.6 }
.crown { fill-opacity: 0.7; transition: transform 0.5s ease-out }
.crown:is(.terminalia, .mahogany, .other) { fill-opacity: 0.42 }
.trunk { fill: #2c4a25 }

.removal circle {
  fill: none;
  stroke: var(--removal);
  stroke-width: 0.45;
  stroke-dasharray: 2 2;
}

@media (prefers-reduced-motion: reduce) {
  .crown { transition: none }
}
