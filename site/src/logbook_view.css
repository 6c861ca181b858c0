/* A prospector's notebook, with a tray of velvet for the rings. */
.logbook {
  --paper: #f6eed9;
  --ink: #3b2a17;
  --faded: #6d5738;
  --rule: #d9c9a3;
  --inset: clamp(0.6rem, 3vw, 1.6rem);
  width: min(44rem, 100vw - 0.75rem);
  max-width: none;
  max-height: calc(100dvh - clamp(0.75rem, 100dvh - 30rem, 3rem));
  padding: 0 var(--inset) var(--inset);
  overflow-y: auto;
  border: 0;
  border-left: clamp(0.35rem, 2vw, 0.9rem) solid #7a4324;
  border-radius: 4px 14px 14px 4px;
  background: var(--paper);
  color: var(--ink);
}

.logbook > :global(*) { margin: 0; }
.logbook > :not(header, .entries) { margin-top: 1rem; }

header {
  position: sticky;
  top: 0;
  z-index: 5;
  display: flex;
  justify-content: space-between;
  align-items: center;
  padding-block: 0.5rem;
  border-bottom: 3px double var(--rule);
  background: var(--paper);
}

header button { border-color: var(--rule); background: none; color: inherit; }
h2 { margin: 0; font: italic 1.7rem/1.1 var(--font-heading); }
h3 { margin: 0; color: var(--faded); font: 600 0.72rem var(--font-sans); letter-spacing: 0.09em; text-transform: uppercase; }
section { padding: 0; border: 0; }
small { color: var(--faded); }

.result { display: flex; justify-content: space-between; align-items: center; gap: 0.6rem; padding: 0.7rem 0.9rem; border: 1px solid #d99a2b; border-radius: 10px; background: linear-gradient(100deg, #ffe7ae, #fff7e0); }
.result .grade { font: italic clamp(1.5rem, 6vw, 2.2rem)/1.25 var(--font-heading); }
.result .jewel { flex: none; height: clamp(3rem, 10vw, 4.4rem); }

.invitation { font: italic 1.1rem/1.45 var(--font-heading); }
.tallies { display: flex; flex-wrap: wrap; gap: 0.6rem clamp(1.2rem, 6vw, 3rem); }
.tallies p { font: clamp(1.05rem, 4vw, 1.6rem)/1.35 var(--font-heading); }

.tray { padding: 0.8rem; border-radius: 10px; background: radial-gradient(at 50% 0, #1d4b48, #0b2626); box-shadow: inset 0 2px 10px rgb(0 0 0 / 0.6); }
.tray h3 { color: #b5c8c2; }
.tray ul { display: flex; flex-wrap: wrap; justify-content: center; gap: 0.7rem 0.4rem; margin: 0.6rem 0 0; padding: 0; list-style: none; }
.tray li { flex: 1 0 4.8rem; max-width: 8rem; margin: 0; color: var(--gold); font: italic 0.85rem/1.2 var(--font-heading); text-align: center; }
.tray svg { display: block; width: auto; height: clamp(3rem, 10vw, 4.4rem); margin: 0 auto 0.3rem; }
.tray .jewel { filter: drop-shadow(0 0 7px rgb(255 210 122 / 0.4)); }
.tray .vacant { color: #93aaa4; }
.vacant button { width: 100%; margin-top: 0.4rem; padding: 0.25rem 0.1rem; border: 1px solid #5d7a75; background: rgb(0 0 0 / 0.25); color: var(--gold); font: 0.75rem/1.2 var(--font-sans); white-space: normal; }
.vacant button:hover { border-color: var(--gold); }
.vacant button:focus-visible { outline-color: var(--gold); }
.vacant circle { fill: rgb(0 0 0 / 0.25); stroke: #5d7a75; stroke-dasharray: 3 3.06; }

/* Tab scrolls a button clear of the heading, which would otherwise cover it. */
.vacant button { scroll-margin-block: 4.5rem 0.8rem; }

.jewel { width: auto; height: 1.5rem; vertical-align: middle; fill: none; stroke-linecap: round; stroke-linejoin: round; }
.band { stroke: #d99a2b; stroke-width: 4.5; }
.shine { stroke: #fff0c2; stroke-width: 1.3; }
.stone { stroke: #8a5a12; }
.facets { stroke: rgb(255 255 255 / 0.65); stroke-width: 0.7; }

.entries { max-height: none; border: 0; background: none; }
.entries :global(table) { width: 100%; min-width: 0; table-layout: auto; background: none; }
.entries :global(:is(th, td)) { width: auto; min-width: 0; padding: 0.35rem clamp(0.2rem, 1.5vw, 0.7rem); border-color: var(--rule); background: none; }
.entries :global(th) { position: static; color: var(--faded); }
.entries :global(td:first-child) { white-space: normal; font: 1.05em var(--font-heading); }
.badge { margin: 0; background: var(--rule); color: inherit; font: 0.75rem/1.5 var(--font-sans); }
.badge.primary { background: var(--gold); }
