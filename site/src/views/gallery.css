.gallery {
  flex: 1;
  padding: 0.7rem var(--margin) 1rem;
  border-top: 4px solid #5b3d22;
  background: radial-gradient(ellipse at 50% 0, #ffffff1c, transparent 70%), var(--wall);
  color: #efe6d2;
}

header, hgroup { display: flex; flex-wrap: wrap; gap: 0.1rem 0.9rem; align-items: baseline }
header { justify-content: space-between }
h2 { color: #f3dfa6; font-size: 1.15rem }
hgroup p { color: #c5cfbf; font-size: 0.85rem }

.zeal { display: flex; gap: 0.5rem; align-items: center; color: inherit; font-size: 0.85rem }
.zeal input { width: 7rem; min-height: 0; accent-color: var(--gold) }
.zeal output { min-width: 6.2rem; color: #c5cfbf; font-weight: normal }

ol {
  display: grid;
  grid-template-columns: repeat(6, 1fr);
  gap: 1rem;
  margin: 0.7rem 0 0;
  padding: 0;
  list-style: none;
}

li { margin: 0; min-width: 0 }

.frame { display: grid; gap: 0.45rem; justify-items: center; width: 100%; padding: 0; background: none }
.frame:disabled { opacity: 1 }
.frame:focus-visible { outline: 2px solid #fff; outline-offset: 4px }

.molding {
  display: block;
  width: 100%;
  padding: 7px;
  box-shadow: 0 5px 10px #0008;
  transition: translate 150ms;
}

/* The frames get grander along with what's in them. */
.grandeur-0 { background: linear-gradient(135deg, #a57c4f, #7a5532) }

.grandeur-1 {
  background: linear-gradient(135deg, #5c3520, #38200f);
  outline: 1px solid var(--gold);
  outline-offset: -4px;
}

.grandeur-2 {
  background: linear-gradient(135deg, #f5df9a, #b88a2e 35%, #ecd083 60%, #9b7222);
  outline: 3px dotted #7c5814;
  outline-offset: -5px;
}

.frame:hover:enabled .molding { translate: 0 -2px }
.frame[aria-pressed="true"] .molding { box-shadow: 0 0 0 2px #fff4d0, 0 0 22px #ffdf8a99 }

svg { display: block; width: 100%; aspect-ratio: 8 / 7; background: var(--paper) }
path { vector-effect: non-scaling-stroke }
.ink { stroke-width: 1.15; transition: opacity 200ms }
.outdated .ink { opacity: 0.25 }
.pencil { stroke-width: 1.3 }

.plate {
  padding: 0.05rem 0.6rem;
  border-radius: 2px;
  color: #dfd8c2;
  font: italic 0.88rem var(--font-heading);
}

.plate b { font-style: normal }
.frame[aria-pressed="true"] .plate { background: var(--gold); color: #2b1d05 }

@media (max-width: 50rem) {
  ol { grid-template-columns: repeat(3, 1fr) }
}

@media (max-width: 30rem) {
  ol { grid-template-columns: repeat(2, 1fr) }
}
