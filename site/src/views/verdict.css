.answer { margin: 0; }
ol { margin: 0.7rem 0; padding: 0; list-style: none; }
li { display: grid; grid-template-columns: 13rem minmax(0, 1fr) 5rem; align-items: center; gap: 0.2rem 0.7rem; margin: 0; padding: 0.2rem 0.5rem; border-radius: 0.3rem; line-height: 1.25; }
li small { display: block; color: var(--muted-foreground); font-size: 0.75rem; font-weight: 400; }
svg { width: 100%; height: 1.2rem; }
rect { fill: #c9ab7c; }
b, dd { font-variant-numeric: tabular-nums; text-align: right; }
.mine { background: #fdf5cf; font-weight: 700; }
.mine rect { fill: var(--pine); }
li rect.loss { fill: var(--brick); }
.accounts { display: block; margin: 0; }
.accounts div { display: flex; justify-content: space-between; padding: 0.35rem 0; }
dt, dd { margin: 0; color: inherit; font-size: inherit; font-weight: inherit; }
.total { margin: 0.3rem 0 0.8rem; border-top: 3px double var(--ink); font-size: 1.1rem; font-weight: 700; }

@media (max-width: 640px) {
  li { grid-template-columns: minmax(0, 1fr) auto; }
  svg { grid-area: 2 / 1 / 3 / 3; height: 0.6rem; }
}
