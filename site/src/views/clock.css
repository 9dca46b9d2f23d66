.clock-bar {
  position: sticky;
  top: 0;
  z-index: 5;
  display: flex;
  flex-wrap: wrap;
  align-items: center;
  justify-content: space-between;
  gap: 0.5rem 2rem;
  padding-top: 0.6rem;
  background: var(--paper);
}

.figures { display: grid; flex: 1 1 32rem; grid-template-columns: repeat(4, minmax(0, 9.5rem)); margin: 0; }
dt { font-size: 0.78rem; color: var(--muted-foreground); }
dd { margin: 0; font: 700 1.5rem/1.2 var(--font-heading); font-variant-numeric: lining-nums tabular-nums; }
.run { min-width: 7rem; }
progress { flex-basis: 100%; height: 5px; }

@media (max-width: 640px) {
  .figures { grid-template-columns: repeat(4, auto); width: 100%; }
  dt { font-size: 0.7rem; }
  dd { font-size: 1.1rem; }
  .row { --gap: 0.3rem; width: 100%; }
  button { padding-inline: 0.5rem; }
  .run { flex: 1; min-width: 0; }
}
