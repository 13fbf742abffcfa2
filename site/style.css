@import "stet/look";

@palette { color: #a8381f; gray: warm }

:root {
  --font-heading: "Iowan Old Style", "Palatino Linotype", Palatino, Georgia, "Liberation Serif", serif;
  --radius: 6px;
  --table: #ece2cf;
  --paper: #fffaf0;
  --ink: #23283f;
  --pencil: #a79c88;
  --vermilion: #d3401e;
  --gold: #d9b45f;
  --wall: #22392f;

  /* The page is kept narrow enough for the frames to show under the sheets. */
  --page-width: clamp(66rem, (100vh - 18rem) * 2.1, 92rem);
  --margin: max(1rem, (100% - var(--page-width)) / 2);
}

main { display: flex; flex-direction: column; min-height: 100vh; background: var(--table) }

h1, h2 { margin: 0; color: var(--ink); font-family: var(--font-heading); font-weight: 600 }

hgroup p { margin: 0; color: #62584a }

.masthead {
  display: flex;
  flex-wrap: wrap;
  gap: 0.5rem 1rem;
  align-items: center;
  justify-content: space-between;
  padding: 0.8rem var(--margin);
}

.masthead hgroup { display: flex; flex-wrap: wrap; gap: 0 1rem; align-items: baseline }
.tools { display: flex; gap: 0.2rem }
.masthead h1 { font-size: 1.75rem }
.masthead p { font: italic 1.02rem var(--font-heading) }

/* The two sheets */

.desks {
  display: grid;
  grid-template-columns: 1fr 1fr;
  gap: 0.5rem 1.5rem;
  padding: 0 var(--margin) 0.5rem;
}

.desk { display: grid; grid-row: span 3; grid-template-rows: subgrid; min-width: 0 }
.desk > header { display: flex; gap: 0.65rem; align-items: center }
.desk hgroup { display: block; flex: 1; min-width: 0 }
.desk h2 { font-size: 1.15rem; line-height: 1.2 }
.desk hgroup p { font-size: 0.85rem; line-height: 1.3 }
.desk > footer { display: flex; flex-wrap: wrap; gap: 0.3rem; align-items: center; align-self: start }
button.small:not(.ghost, .primary) { background: var(--paper); box-shadow: 0 1px 2px #4a341540 }
button.ghost:hover:enabled { background: #fffaf0a0 }
.choices { display: flex; flex-wrap: wrap; margin-right: auto }
.deeds { display: flex; flex-wrap: wrap; gap: inherit; justify-content: end; margin-left: auto }

/* It has room for any name, so that signing moves no button. */
.sign { min-width: 7.6rem }

/* The shapes close up to keep the buttons on one line, and so the frames on the screen. */
@media (width > 50rem) {
  .choices:has(+ .deeds) { flex: auto; max-width: 17rem }
  .choices:has(+ .deeds) button { flex: auto; padding-inline: 0.25rem }
}

.portrait {
  display: grid;
  flex: none;
  place-items: center;
  width: 2.6rem;
  height: 2.6rem;
  border-radius: 50%;
  background: var(--paper);
  color: var(--ink);
}

.paper {
  display: block;
  width: 100%;
  border-radius: 3px;
  background: var(--paper);
  box-shadow: 0 1px 2px #4a341540, 0 6px 18px -6px #4a341555;
  user-select: none;
}

.paper.drawable { cursor: crosshair; touch-action: none }
.paper.pickable { cursor: pointer }
.paper.borrowed { outline: 3px solid var(--gold); rotate: -0.7deg }
.paper * { pointer-events: none }

.ink, .pencil { fill: none; stroke-linecap: round; stroke-linejoin: round }
.ink { stroke: var(--ink); stroke-width: 2.1 }
.pencil { stroke: var(--pencil); stroke-width: 1.3; stroke-dasharray: 1 4 }
.example .pencil, .wet.pencil { stroke-width: 1.8; stroke-dasharray: none }
.chosen { fill: none; stroke: #d9b45f45; stroke-width: 26; stroke-linecap: round; stroke-linejoin: round }
.closing { fill: #d9b45f40; stroke: var(--gold) }
.prompt { fill: #857a66; font: italic 21px var(--font-heading); text-anchor: middle; dominant-baseline: central }

/* Tracing */

.traced { stroke: var(--vermilion); stroke-width: 3 }
.marker { fill: #d3401e1f; stroke: var(--vermilion); stroke-width: 1.5; vector-effect: non-scaling-stroke }
.band { fill: none; stroke-width: 30; stroke-linejoin: round; mix-blend-mode: multiply; opacity: 0.7 }

.tracer {
  display: flex;
  flex-wrap: wrap;
  gap: 0.2rem 1rem;
  align-items: center;
  padding: 0.25rem var(--margin);
  background: #e0d3ba;
  font-size: 0.85rem;
}

.tracer label { display: flex; gap: 0.5rem; align-items: center; font-size: inherit }
.tracer input[type="range"] { width: 9rem }
.tracer p { flex: 1; margin: 0; color: #54493b }
.tracer .uncolored { flex: 100%; order: 2; color: #54493b; font-size: inherit; text-align: end }
.tracer b { color: #9c2c12 }

@media (prefers-reduced-motion: no-preference) {
  .fresh { animation: write 250ms ease-out backwards }
  .fresh.long { animation-duration: 1s; animation-timing-function: linear }
}

@keyframes write {
  from { stroke-dasharray: 1 2; stroke-dashoffset: 1.01 }
  to { stroke-dasharray: 1 2; stroke-dashoffset: 0 }
}

@media (max-width: 50rem) {
  .desks { grid-template-columns: 1fr }
  .choices { flex: 100%; justify-content: space-between }
  .desk > footer { justify-content: end }
  .tracer { justify-content: space-between }
  .tracer p { flex: 100%; order: 1; min-height: 2.6rem }
  .desk + .desk > header { margin-top: 0.8rem }
}
