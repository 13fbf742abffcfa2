.odd-bits-switch { display: flex; flex: none; gap: 0.5rem; align-items: center; font-size: 0.85rem }

.odd-bit { color: #3f6c94 }
.outline { fill: currentColor; fill-opacity: 0.07; stroke: currentColor; stroke-width: 1.6; stroke-dasharray: 7 4 }
.tag > :first-child { fill: var(--paper); stroke: currentColor; stroke-width: 1.6 }
.tag text { fill: var(--ink); font: 700 15px var(--font-sans); text-anchor: middle; dominant-baseline: central }
