svg {
  width: 100%;
  height: 100%;
  border-radius: var(--radius);
  background: linear-gradient(#c5e2ee, #fbf3da);
}

.sun { fill: #ffd45e }
.ground { fill: #d4ba8b }
.rulers { fill: #4a3b22 }
.tree { transition: transform 0.5s ease-out }
.stem { stroke: #8aa348 }
.wood { fill: none; stroke: #7b6549 }
.old :is(.stem, .wood) { stroke: var(--bark) }
.roots { fill: var(--bark) }

@media (prefers-reduced-motion: reduce) {
  .tree { transition: none }
}
