circle, path { pointer-events: none }
.selection { fill: none; stroke: #1c1917; stroke-width: 1.5 }
.aim { fill: #fff4; stroke: #1c1917; stroke-width: 0.5 }
.guides { stroke: #1c191755; stroke-width: 0.4; stroke-dasharray: 2 2 }
.preview { fill: var(--tint); stroke: #1c1917; stroke-width: 0.8 }
.preview.blocked { fill: none; stroke: var(--removal) }
.eraser { fill: #c2312b33; stroke: var(--removal); stroke-width: 0.8 }

/* The position takes only the room that's left, so the map never moves when it appears. */
#position {
  flex: 1 1 0;
  min-width: 0;
  text-indent: 0.5rem;
  overflow: hidden;
  text-align: end;
  white-space: nowrap;
}
