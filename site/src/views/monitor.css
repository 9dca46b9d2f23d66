/* Stet's tabs, fields and table take their colors from these. */
.screen {
  --background: var(--glass);
  --card: var(--glass);
  --popover: var(--glass);
  --muted: #123324;
  --secondary: #123324;
  --accent: #17482f;
  --border: #25563d;
  --input: var(--phosphor-dim);
  --foreground: var(--phosphor);
  --muted-foreground: var(--phosphor-dim);
  --primary: var(--phosphor);
  --ring: var(--amber);
}

.menu-bar { display: flex; flex-wrap: wrap; align-items: center; justify-content: space-between; gap: 0.4rem; margin-bottom: 0.6rem; }
.screen :global([role="tabpanel"]) { margin: 0; padding: 0; }
.screen :global(.round-for-all) { display: flex; align-items: center; gap: 0.6rem; font-size: 0.8rem; white-space: nowrap; }
.screen :global(:is(select, input, option)) { width: auto; background-color: var(--glass); color: var(--phosphor); font-size: 0.8rem; }
.screen :global(:is(table, thead, tbody, tr, th, td)) { --row-background: transparent; background: none; }
.screen :global(td select) { max-width: 100%; font-size: 0.7rem; }
.screen .extend:disabled { color: var(--phosphor-dim); opacity: 1; }

/* This is stuck over the top shelf, so that the bay keeps its size. */
.bay { position: relative; }
.promised { position: absolute; top: 2.3rem; right: 0.4rem; padding: 0 0.35rem; border-radius: 0.2rem; background: var(--amber); color: var(--glass); font-size: 0.7rem; font-weight: 700; }

@media (min-width: 1200px) {
  .bays.full-size { grid-template-columns: repeat(4, minmax(0, 1fr)); }
}

@media (max-width: 640px) {
  .promised { top: 1.9rem; font-size: 0.62rem; }
}
