@import "stet/look";
@palette { color: #e9b44c; gray: warm }

:root {
  --gold: #ffd27a;
  --glass: rgb(5 22 24 / 0.74);
  --font-heading: "Iowan Old Style", Palatino, Georgia, serif;
}

html, body { height: 100%; overflow: hidden; background: #0b2626; }
main { color: #eef2ea; user-select: none; -webkit-user-select: none; }
p, h1, dl, dd { margin: 0; }

canvas { position: fixed; inset: 0; width: 100%; height: 100%; touch-action: none; cursor: grab; }
canvas:active { cursor: grabbing; }

/* A drag passes through the panels to the pan, unless it begins on a control. */
.summary, .controls, .advice, .caption { position: fixed; pointer-events: none; }
.controls button { pointer-events: auto; }
.summary, .advice {
  background: var(--glass);
  border: 1px solid rgb(255 255 255 / 0.1);
  border-radius: 14px;
}

.summary, .controls { left: 1.25rem; width: clamp(10rem, 18vw, 16rem); display: grid; }
.summary { top: 1.25rem; gap: 0.8rem; padding: 1rem 1.1rem; font-size: 0.85rem; }
h1 { color: var(--gold); font: italic 1.7rem/1.1 var(--font-heading); }

.ledger { display: grid; grid-template-columns: 1fr; gap: 0.2rem; }
.ledger div { display: flex; justify-content: space-between; align-items: baseline; gap: 0.4rem; }
.ledger dt { color: #b5c8c2; font: inherit; }
.ledger dd { font-variant-numeric: tabular-nums; }
.ledger .gold dd { color: var(--gold); font-weight: 700; }

.ring { padding-top: 0.7rem; border-top: 1px solid rgb(255 255 255 / 0.14); color: #b5c8c2; }
.ring.found { color: inherit; }
.ring q { color: var(--gold); font: italic 1.15em var(--font-heading); }

.controls { bottom: 1.25rem; gap: 0.45rem; }
.controls button:not(.primary) { background: var(--glass); }
.keys { font-size: 0.78rem; text-align: center; text-shadow: 0 1px 4px black; }
.keys kbd { background: var(--glass); color: inherit; }
.caption { translate: -50% 0.3em; color: #b5c8c2; font: italic clamp(0.7rem, 1.1vw, 1rem) var(--font-heading); white-space: nowrap; }

.fingertip {
  position: fixed;
  width: 1.9rem;
  height: 1.9rem;
  translate: -50% -50%;
  border: 2px solid rgb(255 255 255 / 0.85);
  border-radius: 50%;
  background: rgb(5 22 24 / 0.55);
  box-shadow: 0 2px 10px rgb(0 0 0 / 0.6);
  pointer-events: none;
}

.advice {
  inset: auto 21vw 1.25rem;
  width: fit-content;
  margin: auto;
  padding: 0.55rem 1.2rem;
  font: 1.05rem/1.35 var(--font-heading);
  text-align: center;
}

@media (max-width: 1000px), (max-height: 520px) {
  .summary { top: 0.5rem; left: 0.5rem; gap: 0.4rem; padding: 0.55rem 0.7rem; font-size: 0.72rem; }
  h1 { font-size: 1.15rem; }
  .ring { padding-top: 0.35rem; }
  .controls { left: 0.5rem; bottom: 0.5rem; gap: 0.3rem; }
  .controls button { padding-inline: 0.4rem; font-size: 0.78rem; }
  .controls svg { display: none; }
  .keys { position: fixed; right: 0.5rem; bottom: 0.5rem; max-width: calc(21vw - 1rem); }
  .advice { bottom: 0.5rem; padding: 0.35rem 0.8rem; font-size: 0.85rem; }
}

@media (orientation: portrait) {
  .summary, .controls { left: 0.5rem; right: 0.5rem; width: auto; }
  .ledger { grid-template-columns: 1fr 1fr; grid-template-rows: auto auto; grid-auto-flow: column; column-gap: 1.2rem; }
  .controls { grid-template-columns: repeat(3, auto); }
  .keys { position: static; grid-column: 1 / -1; max-width: none; }
  .advice { inset: auto 0.5rem 5.5rem; }
}

/* A phone has no keys, and needs the room. */
@media (hover: none) and (pointer: coarse) {
  .keys { display: none; }
  @media (orientation: portrait) { .advice { bottom: 4rem; } }
}
