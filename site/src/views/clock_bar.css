.clock-bar {
  position: sticky;
  top: 0;
  z-index: 5;
  display: grid;
  grid-template-columns: minmax(0, 1fr) 10rem auto;
  align-items: center;
  gap: 0.5rem 1rem;
  padding-top: 0.6rem;
  background: var(--paper);
}

.figures { display: grid; grid-template-columns: repeat(4, minmax(0, 9.5rem)); margin: 0; }
dt { font-size: 0.78rem; color: var(--muted-foreground); }
dd { margin: 0; font: 700 1.5rem/1.2 var(--font-heading); font-variant-numeric: lining-nums tabular-nums; }
.run { min-width: 7rem; }
progress { grid-column: 1 / -1; width: 100%; height: 5px; }

/* Undo's place is kept while it's empty, so that nothing moves or is uncovered as it comes and goes. */
.undo-place { height: 2.75rem; outline: none; }
.undo { flex-direction: column; gap: 0; width: 100%; height: 100%; padding: 0; border: 1px solid #d9a835; background: #fdf5cf; line-height: 1.25; }
.undo b { display: flex; align-items: center; gap: 0.3rem; }
.undo span { font-size: 0.75rem; }

@media (max-width: 1100px) {
  .clock-bar { grid-template-columns: minmax(0, 1fr) 10rem; }
  dd { font-size: min(1.5rem, 3vw); }
  .row { grid-column: 1 / -1; }
}

@media (max-width: 640px) {
  .clock-bar { grid-template-columns: 4.6rem minmax(0, 1fr) min(10rem, 46%); gap: 0.3rem; padding-top: 0.4rem; }
  .figures { display: contents; }
  .undo-place { grid-area: 1 / 3; }
  .minor { display: flex; grid-area: 2 / 1 / auto / 3; align-items: baseline; gap: 0.3rem; white-space: nowrap; }
  .minor + .minor { grid-area: 2 / 3; }
  dt { font-size: 0.7rem; }
  dd { font-size: min(1.1rem, 4.8vw); white-space: nowrap; }
  .minor dd { font-size: 0.8rem; }
  .row { --gap: 0.3rem; }
  .row button { padding-inline: 0.5rem; }
  .run { flex: 1; min-width: 0; }
}
