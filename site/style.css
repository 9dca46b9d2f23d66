@import "stet/look";

@palette { color: #b23a26; gray: warm }

/* What the computer believes is green on black. What's real is wood and paper. */
:root {
  --font-heading: Rockwell, "Roboto Slab", Charter, Georgia, "DejaVu Serif", serif;
  --font-screen: ui-monospace, Menlo, Consolas, "DejaVu Sans Mono", monospace;
  --paper: #f5eddc;
  --sheet: #fffdf6;
  --rule: #dccfb4;
  --ink: #33281e;
  --brick: #b23a26;
  --pine: #1f4436;
  --wood: #9a6334;
  --record: #17834f;
  --glass: #0a1d15;
  --phosphor: #7bf0a8;
  --phosphor-dim: #55b37d;
  --amber: #ffc35c;
}

.page { --secondary: #eadfc4; --accent: #dfd1b0; --border: var(--rule); min-height: 100dvh; background: var(--paper); color: var(--ink); }
h1, h2, h3 { font-family: var(--font-heading); }

.masthead {
  display: flex;
  align-items: center;
  gap: 0.25rem;
  min-height: 3rem;
  padding: 0 max(1rem, 50% - 39rem);
  background: var(--pine);
  color: var(--paper);
}

.masthead h1 { flex: 1; margin: 0; font-size: clamp(0.95rem, 4vw, 1.2rem); }
.masthead button { color: inherit; }
.masthead button:hover { background: #fff2; }
dialog.help { width: 36rem; max-width: calc(100vw - 1.5rem); }
dialog.help h2 { outline: none; }
.floor { display: grid; grid-template-columns: minmax(0, 1fr); gap: 0.9rem; max-width: 80rem; margin: auto; padding: 0 1rem 3rem; }
.desk { display: grid; grid-template-columns: minmax(0, 1fr) var(--side-width, 23rem); grid-template-rows: auto 1fr; align-items: start; gap: 1.2rem; }
.sheet { min-width: 0; padding: 1rem; border: 1px solid var(--rule); border-radius: 0.5rem; background: var(--sheet); }
.sheet :is(tr, th, td) { background: none; }
.sheet > h3 { margin: 0 0 0.5rem; font-size: 1.1rem; }

/* The computer */
.monitor {
  padding: 0.9rem 0.9rem 0;
  border-radius: 1.1rem;
  background: linear-gradient(#ddd3bb, #c8bc9f);
  box-shadow: inset 0 1px #fff9, inset 0 -3px #0002, 0 6px 16px #4a35152e;
}

.screen {
  padding: 0.8rem;
  border-radius: 0.8rem;
  background: repeating-linear-gradient(#0000 0 2px, #0002 2px 3px), radial-gradient(#123324, var(--glass) 85%);
  box-shadow: inset 0 0 1.5rem #000, 0 0 0 3px #8f856c;
  color: var(--phosphor);
  font-family: var(--font-screen);
}

.maker { margin: 0; padding: 0.5rem; color: #5a513d; font-size: 0.7rem; font-weight: 700; letter-spacing: 0.25em; text-align: center; text-transform: uppercase; }

/* Bays, both on the screen and in the real shop */
.bays { display: grid; grid-template-columns: repeat(3, minmax(0, 1fr)); gap: 0.6rem; }
.bay { display: grid; grid-template-columns: minmax(0, 1fr); gap: 0.2rem; height: auto; padding: 0.4rem 0.5rem; border: 1px solid; border-radius: 0.35rem; color: inherit; font: inherit; }
.bay-title, .bay-news { display: flex; align-items: baseline; justify-content: space-between; gap: 0.4rem; white-space: nowrap; }
.bay-title { font-size: 0.85rem; }
.bay-news { min-height: 1.5em; font-size: 0.7rem; }
.figure { font-size: 1.7em; line-height: 1.1; }
svg.shelf { display: block; width: 100%; height: auto; }
.shelf path, .portrait path { stroke: var(--ink); stroke-width: 0.7; stroke-linejoin: round; }
svg.portrait { flex: none; width: 3rem; height: 3rem; }

.real .plank { fill: var(--wood); }
.real .phantom path { fill: none; stroke: var(--brick); stroke-dasharray: 1.5 1.5; opacity: 0.75; }

.screen .bay { border-color: #25563d; }
.screen .bay-title, .screen .bay-news { text-transform: uppercase; }
.screen .bay-news { color: var(--phosphor-dim); }
.screen .figure { text-shadow: 0 0 0.6rem #4be08a; }
.screen .plank { fill: #25563d; }
.screen .unit path { fill: #17482f; stroke: var(--phosphor); stroke-width: 0.9; }
.screen .quiet { color: var(--amber); }
.screen button.bay:hover { background: #7bf0a814; }
.screen button.bay[aria-pressed="true"] { border-color: var(--phosphor); background: #7bf0a81a; box-shadow: 0 0 0.6rem #4be08a55; }
.screen .free, .screen .extend { place-items: center; border-style: dashed; font-size: 0.8rem; text-align: center; white-space: normal; }
.screen .free { place-content: center; min-height: 7rem; text-transform: uppercase; }
.screen .free::before { content: "+" / ""; font-size: 1.8rem; }
.screen .extend { grid-column: 1 / -1; padding: 0.7rem; }

/* Things to buy */
.offers { display: grid; grid-template-columns: repeat(auto-fill, minmax(min(12rem, 45%), 1fr)); gap: 0.7rem; margin: 0; padding: 0; list-style: none; }
.offer { display: flex; flex-direction: column; gap: 0.45rem; margin: 0; padding: 0.75rem; border: 1px solid var(--rule); border-radius: 0.5rem; background: var(--sheet); }
.offer h3 { display: flex; align-items: center; gap: 0.4rem; margin: 0; font-size: 0.98rem; }
.offer p { flex: 1; margin: 0; color: var(--muted-foreground); font-size: 0.8rem; }
.offer .badge { align-self: start; }
.offer.owned { border-color: var(--record); }

/* It opens below Undo's place, so that a second tap on Stock can't land there. */
dialog.catalog { --top: min(7rem, 20dvh); width: 68rem; max-width: calc(100vw - 1.5rem); max-height: calc(100dvh - var(--top) - 1rem); margin-top: var(--top); background: var(--paper); }

@media (max-width: 1000px) {
  .desk { grid-template-columns: minmax(0, 1fr); }
}

@media (max-width: 640px) {
  .floor { padding-inline: 0.6rem; }
  .monitor { padding: 0.45rem 0.45rem 0; }
  .screen { padding: 0.45rem; }
  .bays { grid-template-columns: repeat(2, minmax(0, 1fr)); gap: 0.4rem; }
  .bay-title { font-size: 0.68rem; }
  .bay-news { flex-direction: column; justify-content: start; gap: 0; min-height: 3em; }
}
