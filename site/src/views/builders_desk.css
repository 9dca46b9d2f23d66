.builders { container-type: inline-size; border: 1px solid var(--rule); border-radius: 0.6rem; outline: none; background: var(--sheet); overflow: clip; scroll-margin: 7.5rem 0 0.6rem; }
header { display: flex; align-items: center; gap: 0.8rem; min-height: 3.2rem; padding: 0.3rem 0.8rem; }
header svg { flex: none; width: 2.4rem; height: 2.4rem; border-radius: 50%; background: #e9dcbd; }
p, dl, dt, dd, h2 { margin: 0; }
.broken p { color: var(--brick); }

/* A call that's waiting is taped off like a building site. */
.ringing { border-color: var(--ink); box-shadow: 0 6px 16px #4a35152e; }
.ringing::before { content: ""; display: block; height: 0.5rem; background: repeating-linear-gradient(-45deg, var(--ink) 0 10px, #f6c518 10px 20px); }
.ringing header { background: #fdf5cf; font: 700 1.1rem var(--font-heading); }

.call { display: grid; grid-template-columns: repeat(2, minmax(0, 1fr)); gap: 0.9rem 1.4rem; padding: 0.9rem 1rem 1rem; }
.order { display: grid; align-content: start; gap: 0.5rem; }
h2 { display: flex; align-items: center; gap: 0.4rem; font-size: 1.5rem; }
.terms { display: grid; grid-template-columns: repeat(3, auto); gap: 0.5rem; }
.terms dt, .small-print { color: var(--muted-foreground); font-size: 0.8rem; }
.terms dd { font: 700 1.3rem/1.2 var(--font-heading); }
.forfeit dd { color: var(--brick); }

.prospects { display: grid; align-content: center; gap: 0.3rem; margin: 3px; font-size: 0.8rem; }
.prospects div { display: flex; align-items: baseline; justify-content: space-between; gap: 0.8rem; }
.prospects dt { color: var(--phosphor-dim); font-size: inherit; font-weight: inherit; white-space: nowrap; }
.prospects dd { text-align: right; }
.prospects span { display: block; }
.late { color: var(--amber); }

footer { display: grid; grid-column: 1 / -1; grid-template-columns: 1fr 1fr 2fr; gap: 0.5rem; }
footer :global(button) { height: 2.75rem; font-size: 1rem; }
.look { border-color: var(--pine); background: var(--pine); color: var(--sheet); }
.ready .look:disabled { border-color: var(--rule); background: #fdf5cf; color: var(--ink); opacity: 1; }

@container (max-width: 36rem) {
  /* There's room for the longest news, so that the bays don't move under a finger. */
  header { gap: 0.5rem; min-height: 4.3rem; font-size: 0.8rem; }
  .ringing header { min-height: 0; font-size: 1rem; }
  .call { grid-template-columns: minmax(0, 1fr); gap: 0.7rem; padding: 0.4rem 0.7rem 0.7rem; }
  .order { gap: 0.3rem; }
  h2 { font-size: 1.25rem; }
  .prospects { font-size: 0.75rem; }
  footer { grid-template-columns: 1fr 1fr; }
  .look { grid-column: 1 / -1; }
}
