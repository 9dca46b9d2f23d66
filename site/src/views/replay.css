.transport { position: sticky; top: 0; z-index: 5; display: grid; grid-template-columns: auto 5rem minmax(0, 1fr) 13rem; align-items: center; gap: 0.8rem; padding: 0.4rem 0; background: var(--paper); }
b { font: 700 1.25rem var(--font-heading); font-variant-numeric: lining-nums tabular-nums; white-space: nowrap; }
small { text-align: center; }
.transport :global(input) { width: 100%; max-width: none; }
p { margin: 0; color: var(--brick); text-align: right; }
button { background: var(--pine); color: var(--sheet); }

@media (max-width: 640px) {
  .transport { grid-template-columns: auto 3.8rem minmax(0, 1fr) 5rem; gap: 0.4rem; }
  b { display: block; font-size: 1rem; }
  p { font-size: 0.7rem; }
}
