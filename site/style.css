@import "stet/look";

@palette { color: #2f6b3f; gray: warm }

:root {
  --font-heading: "Iowan Old Style", "Palatino Linotype", Georgia, serif;
  --paper: light-dark(#f8f4ea, #26211b);
  --soil: light-dark(#eddfc0, #c7b48d);
  --removal: #c2312b;
  --bark: #38230f;
  accent-color: var(--primary);
}

/* Each species and each verdict has one color, wherever it's drawn. */
.cocoa { --tint: #7a4a2c }
.banana { --tint: #9cc546 }
.gliricidia { --tint: #4fb58b }
.terminalia { --tint: #45913d }
.mahogany { --tint: #1a6651 }
.other { --tint: #8a8f2a }
.too_little { --tint: #f5a30b }
.in_range { --tint: #7a4a2c }
.too_much { --tint: #3d55d1 }

.foliage {
  fill: var(--tint);
  stroke: color-mix(in srgb, var(--tint), black 25%);
  stroke-width: 0.7;
}

/* An old tree has a dark outline from any side, and a ring round its trunk from above. */
.foliage.old { stroke: var(--bark); stroke-width: 2.5px; vector-effect: non-scaling-stroke }
.old-trunk { fill: #fffaf0; stroke: var(--bark); stroke-width: 1.8 }

.verdict { fill: var(--tint); stroke: #fffaf0; stroke-width: 1; stroke-linejoin: round }
.kept { fill: #d6337f; stroke: #fffaf0; stroke-width: 0.9 }
.stump { fill: none; stroke: #7d6844; stroke-width: 0.7 }
.cross { stroke: var(--removal); stroke-width: 1.8; stroke-linecap: round }
.mark { width: 1.25em; height: 1.25em; flex: none }
.rulers { fill: var(--muted-foreground); text-anchor: middle; dominant-baseline: central }

h1, h2, h3, p, ul { margin: 0 }

.app {
  display: grid;
  grid-template: auto 1fr / minmax(0, 1fr);
  min-height: 100dvh;
  background: var(--paper);
}

.planner {
  display: grid;
  grid-template: "tools workspace side" minmax(0, 1fr) / 13.5rem minmax(0, 1fr) 21rem;
  height: max(34rem, 100dvh - 3.5rem);
}

.workspace {
  grid-area: workspace;
  display: grid;
  grid-template: auto minmax(0, 1fr) / minmax(0, 1fr);
  gap: 0.5rem;
  padding: 0.5rem 1rem 0.75rem;
}

.workspace > header {
  display: grid;
  grid-template-columns: minmax(0, 1fr) auto;
  gap: 0.75rem;
  align-items: center;
}

.workspace > figure { display: grid; grid-template: minmax(0, 1fr) / minmax(0, 1fr); margin: 0 }
.workspace figcaption { margin: 0; color: var(--muted-foreground); font-size: 0.75rem; text-align: center }
.picture { overflow: hidden }
.hint { display: flex; color: var(--muted-foreground); font-size: 0.8125rem }

.side-panel {
  grid-area: side;
  display: flex;
  flex-direction: column;
  border-inline-start: 1px solid var(--border);
  background: var(--card);
}

.panel {
  flex: 1;
  overflow-y: auto;
  display: grid;
  align-content: start;
  grid-template-columns: minmax(0, 1fr);
  gap: 1.125rem;
  padding: 1rem;
}

.side-panel [role="tablist"] { flex: none; padding: 0.25rem 1rem 0 }
.panel section { display: grid; grid-template-columns: minmax(0, 1fr); gap: 0.5rem }
.panel header { display: flex; align-items: center; justify-content: space-between }
.panel h2 { font-size: 1.5rem }
.panel h3 { font-size: 1.0625rem }

.fields {
  display: grid;
  grid-auto-flow: column;
  grid-auto-columns: minmax(0, 1fr);
  gap: 0.5rem;
  align-items: end;
}

.fields label { font-size: 0.8125rem }
.fields input { width: 100%; min-width: 0 }
.with-mark { display: inline-flex; align-items: center; gap: 0.4em; vertical-align: middle }

.legend {
  display: flex;
  flex-wrap: wrap;
  gap: 0.25rem 0.875rem;
  padding: 0;
  color: var(--muted-foreground);
  font-size: 0.78rem;
}

.plan-menu { --popover-width: 13rem; display: grid; gap: 0; padding: 0.25rem }
.plan-menu button { justify-content: start; width: 100%; margin: 0 }
.compact :is(th, td) { height: auto; padding: 0.3rem 0.4rem; font-size: 0.8125rem }
#census .compact :is(th, td) { padding-inline: 0.2rem; font-size: 0.78rem }

/* In a column, the zoom buttons fit in the map's margin. */
@media (width >= 62rem) {
  .picture .zoomable-buttons { flex-direction: column; inset-inline-end: 0 }
}

/* On a tablet or a phone the columns stack. */
@media (width < 62rem) {
  .planner { grid-template: "tools" "workspace" "side" 1fr / minmax(0, 1fr); height: auto }
  .workspace { grid-template-rows: auto min(90vw, 55dvh); padding-inline: 0.5rem }
  .side-panel { border-inline-start: none; border-top: 1px solid var(--border) }
}

@media print {
  .app { display: block; min-height: 0; background: none }
  .compact { margin-inline: 0; padding-inline: 0 }
  .compact tr { break-inside: avoid }

  /* On paper a data table evens out its columns, which cramps the long ones. */
  .compact :is(th, td) { min-width: 0 }
  #staking .lines :is(th, td):nth-child(3) { min-width: 85mm }
  #removals .lines :is(th, td):is(:nth-child(3), :nth-child(4)) { min-width: 55mm }
}
