/* The page is a grid of panels around a clearing, into which layout.stet fits the scene.

   The panels have three arrangements. The first that suits the window is used:

     Upright  It's no wider than it's tall. The counts are above the scene, and the rest below.
     Strip    It's small and low. The buttons are in a row under the counts and the scene.
     Column   Any other. The buttons are stacked under the counts, at the side of the scene.

   In any of them, a tight window has less space around the panels, and a small one has smaller type
   too. Column is the default, and "Windows" below has all the limits and all that they change. */

@import "stet/look";
@palette { color: #e9b44c; gray: warm }

:root {
  --gold: #ffd27a;
  --glass: rgb(5 22 24 / 0.74);
  --font-heading: "Iowan Old Style", Palatino, Georgia, serif;
}

/* ## The page */

/* Sliding the logbook or a zoomed page too far mustn't reload it, which would lose the pan. */
html, body { height: 100%; overflow: hidden; overscroll-behavior-y: none; background: #0b2626; }
p, h1, dl, dd { margin: 0; }

/* One finger can slide a zoomed dialog over to its buttons. */
dialog { overscroll-behavior: auto; }

/* The tracks around the clearing have room for the longest words, so that it keeps its size as they
   change. If a font needs more, the clearing gives way. --summary, --advice and --buttons are the
   heights that are set aside for those. */
main {
  --edge: 1.25rem;
  --side: clamp(12.5rem, 18vw, 16rem);
  --corner: min(var(--side), 19vw);
  --summary: 12.5rem;
  --advice: 4.1rem;
  --buttons: 4rem;
  position: fixed;
  inset: 0;
  display: grid;
  grid-template:
    "summary clearing clearing" minmax(0, 1fr)
    "controls advice ." minmax(var(--advice), auto)
    / var(--side) 1fr var(--corner);
  gap: var(--edge);
  padding: var(--edge);
  background: none;
  color: #eef2ea;
  user-select: none;
  -webkit-user-select: none;
}

/* ## The scene */

.clearing { grid-area: clearing; margin: calc(-1 * var(--edge)); }

canvas { position: fixed; inset: 0; width: 100%; height: 100%; touch-action: none; cursor: grab; }
canvas.zoomed { touch-action: auto; }
canvas:active { cursor: grabbing; }

.caption {
  position: fixed;
  translate: -50% 0.3em;
  color: #b5c8c2;
  font: italic clamp(0.7rem, 1.1vw + 1rem - 16px, 1rem) var(--font-heading);
  white-space: nowrap;
  pointer-events: none;
}

.fingertip {
  position: fixed;
  width: 1.9rem;
  height: 1.9rem;
  translate: -50% -50%;
  border: 2px solid rgb(255 255 255 / 0.85);
  border-radius: 50%;
  background: rgb(5 22 24 / 0.55);
  box-shadow: 0 2px 10px rgb(0 0 0 / 0.6);
  pointer-events: none;
}

/* ## The panels */

/* A drag passes through the panels to the pan, unless it begins on a button. */
.summary, .controls, .advice { position: relative; pointer-events: none; }
.summary, .advice {
  background: var(--glass);
  border: 1px solid rgb(255 255 255 / 0.1);
  border-radius: 14px;
}

.summary { grid-area: summary; align-self: start; display: grid; gap: 0.8rem; padding: 1rem 1.1rem; font-size: 0.85rem; }
h1 { color: var(--gold); font: italic 1.7rem/1.1 var(--font-heading); }

.ledger { display: grid; grid-template-columns: 1fr; gap: 0.2rem; }
.ledger div { display: flex; justify-content: space-between; align-items: baseline; gap: 0.4rem; }
.ledger dt { color: #b5c8c2; font: inherit; }
.ledger dd { font-variant-numeric: tabular-nums; }
.ledger .gold dd { color: var(--gold); font-weight: 700; }

.target { margin-top: -0.55rem; color: #b5c8c2; font-style: italic; }
.target.met { color: var(--gold); }

.ring { padding-top: 0.7rem; border-top: 1px solid rgb(255 255 255 / 0.14); color: #b5c8c2; }
.ring.found { color: inherit; }
.ring q { color: var(--gold); font: italic 1.15em var(--font-heading); }

.advice {
  grid-area: advice;
  place-self: end center;
  padding: 0.55rem 1.2rem;
  font: 1.05rem/1.35 var(--font-heading);
  text-align: center;
}

.controls { grid-area: summary / summary / controls; align-self: end; display: grid; grid-template-columns: 1fr 1fr; gap: 0.45rem; }
.controls button { gap: 0.35rem; padding-inline: 0.25rem; pointer-events: auto; }
.controls button:not(.primary) { background: var(--glass); }
.keys { grid-column: 1 / -1; font-size: 0.78rem; text-align: center; text-shadow: 0 1px 4px black; }
.keys kbd { background: var(--glass); color: inherit; }

/* Weigh in and Logbook are short enough to share a row. Each other button has its own, as Logbook
   does while there's no game. */
.handover, .gravel, button:where(.controls > :only-child) { grid-column: 1 / -1; }

/* ## Windows

   A later rule here overrides an earlier one. A limit such as max(1000px, 62.5em) is 1000 pixels at
   the usual font size, and grows with larger text. */

/* Tight: the window is small, or small for its text, so the panels close up. */
@media (width <= max(1000px, 62.5em)), (height <= max(560px, 35em)) {
  main { --edge: 0.5rem; --side: 15rem; }
  .summary { gap: 0.4rem; padding: 0.55rem 0.7rem; }
  .target { margin-top: -0.2rem; }
  .ring { padding-top: 0.35rem; }
  .advice { padding: 0.35rem 0.8rem; }
  .controls { gap: 0.3rem; }
  .controls button { padding-block: 0; line-height: 1.15; white-space: normal; }
  .controls svg { display: none; }

  /* The column is two rows shorter, since these share one and the hint goes to the free corner. */
  .gravel { grid-column: auto; }
  .keys { position: fixed; right: var(--edge); bottom: var(--edge); max-width: var(--corner); }
}

/* Everything is sized by the browser's font size, as far as the window has room for that. --room is
   the size at which the window is just large enough, which here is 48rem by 28rem. */
html { --room: min(100vw / 48, 100dvh / 28); font-size: min(1rem, max(16px, var(--room))); }

/* Small: the type is smaller, and needs less room. This goes only by pixels, so that asking for
   larger text never brings it. */
@media (width <= 1000px), (height <= 560px) {
  html { --room: min(100vw / 40, 100dvh / 20); }
  @media (orientation: portrait) { html { --room: min(100vw / 20, 100dvh / 31.25); } }

  main { --side: clamp(10.5rem, 18vw, 16rem); --advice: 3.2rem; --summary: 9.5rem; }
  .summary { font-size: 0.72rem; }
  .advice { font-size: 0.85rem; }
  .controls button { font-size: 0.78rem; }
  h1 { font-size: 1.15rem; }

  /* A title of one line leaves room for the target. */
  @media (height <= 420px) { h1 { font-size: 1rem; } }

  /* Strip: the buttons don't fit under the counts, and there's the width for a row. */
  @media (orientation: landscape) and (height <= max(420px, 26.25em)) and (width >= 560px) {
    main {
      grid-template:
        "summary clearing clearing" minmax(0, 1fr)
        "controls controls advice" minmax(max(var(--advice), var(--buttons)), auto)
        / var(--side) 8rem 1fr;
    }

    .controls { grid-area: controls; grid-template-columns: repeat(5, auto); }
    .controls button { grid-column: auto; }
    .keys { position: static; max-width: none; }
  }
}

/* Upright: the counts are two by two, and the buttons are in a row as in Strip. */
@media (orientation: portrait) {
  main {
    grid-template:
      "summary" minmax(var(--summary), auto)
      "clearing" 1fr
      "advice" minmax(var(--advice), auto)
      "controls" minmax(var(--buttons), auto);
  }

  .ledger { grid-template-columns: 4fr 5fr; grid-template-rows: auto auto; grid-auto-flow: column; column-gap: 0.8rem; }
  .controls { grid-area: controls; grid-template-columns: repeat(5, auto); }
  .controls button { grid-column: auto; }
  .keys { position: static; max-width: none; }
}

/* A phone has no keys, and needs the room. */
@media (hover: none) and (pointer: coarse) {
  main { --buttons: 2.75rem; }
  .keys { display: none; }
}

/* No clearing here would be large enough to pan in, so the scene lies under the panels. */
@media (height <= 280px) {
  .clearing { position: fixed; inset: 0; margin: 0; pointer-events: none; }
}
