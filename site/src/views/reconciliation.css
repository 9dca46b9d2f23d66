.reconciliation { font: 0.78rem/1.45 var(--font-screen); }
p, li { display: flex; gap: 0.6rem; margin: 0; padding: 0.15rem 0; }
p { font-size: 0.9rem; font-weight: 700; }
span { flex: 1; }
time { min-width: 6ch; color: var(--muted-foreground); white-space: nowrap; }
ol { max-height: var(--mistakes-height, 9rem); margin: 0; padding: 0; overflow-y: auto; list-style: none; }
.said { border-bottom: 1px dashed var(--rule); color: var(--record); }
.found { border-top: 3px double var(--ink); }
