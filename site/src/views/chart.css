.chart { container-type: inline-size; padding: 0.5rem 0 0 1.6rem; color: var(--muted-foreground); font-size: 0.68rem; }
.plot { position: relative; height: var(--chart-height, 5rem); }
svg { position: relative; display: block; width: 100%; height: 100%; overflow: visible; }
svg :global(path) { vector-effect: non-scaling-stroke; }
.tick { position: absolute; inset-inline: 0; border-top: 1px solid #eadfc8; }
.tick i { position: absolute; right: 100%; padding-right: 0.35rem; font-style: normal; translate: 0 -50%; white-space: nowrap; }
.months { display: grid; grid-template-columns: repeat(12, minmax(0, 1fr)); padding-top: 0.15rem; }
.shaded { fill: #c8432a38; shape-rendering: crispEdges; }
.today { stroke: var(--ink); stroke-width: 2; }
.count-mark { stroke: #4d78b8; stroke-dasharray: 2 3; }
svg :global(.recorded-line) { fill: none; stroke: var(--record); stroke-width: 1.6; }

@container (max-width: 24rem) {
  .months span:nth-child(even) { color: transparent; }
}
