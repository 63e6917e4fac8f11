.timeline { display: grid; grid-template-columns: auto 1fr; gap: 0 0.75rem; align-items: center }
.play { border-radius: 50% }
