.odd-bits-switch { display: flex; flex: none; gap: 0.5rem; align-items: center; font-size: 0.85rem }

.unjudged { --verdict: #3f6c94 }
.praised { --verdict: #2c7343 }
.scolded { --verdict: #b02a14 }

.outline { fill: var(--verdict); fill-opacity: 0.07; stroke: var(--verdict); stroke-width: 1.5; stroke-dasharray: 7 4 }
.praised .outline { stroke-width: 2.6; stroke-dasharray: none }
.scolded .outline { stroke-width: 3.2; stroke-dasharray: 0 6; stroke-linecap: round }
.halo { fill: #d9b45f30; stroke: #d9b45f90; stroke-width: 9; stroke-linejoin: round }

.tag > :first-child { fill: var(--paper); stroke: var(--verdict); stroke-width: 1.5 }
.picked .tag > :first-child { fill: #f6e2a8; stroke-width: 2.6 }
.tag text { fill: var(--ink); font: 700 14px var(--font-sans); text-anchor: middle; dominant-baseline: central }
.emblem { color: var(--verdict); stroke-width: 3.5 }
.praised .emblem { fill: currentColor; stroke-width: 1.5 }

.bench, .numbers, .verdicts { display: flex; flex-wrap: wrap; gap: 0.3rem; align-items: center }
.bench { flex: 100%; align-items: start; justify-content: end }
.numbers { flex: 1 1 11rem }
.numbers button { gap: 0.2rem; min-width: 2.2rem; font-weight: 700 }
.numbers button.small[aria-pressed="true"] { background: #f6e2a8; box-shadow: inset 0 0 0 2px var(--verdict) }
.numbers span { margin-left: 0.2rem; color: #62584a; font-size: 0.85rem }

@media (max-width: 30rem) {
  .tag { scale: 1.35 }
  .bench button { min-height: 2.5rem }
}
