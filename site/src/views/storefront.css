.storefront { display: block; width: 100%; max-width: 54rem; height: auto; margin-inline: auto; }
text { font-family: var(--font-heading); font-weight: 700; text-anchor: middle; }
.sign { fill: #f2cd6b; font-size: 28px; letter-spacing: 5px; }
.twelve { fill: var(--phosphor); font-family: var(--font-screen); font-size: 18px; }
.for-rent { fill: #7d7159; font-size: 15px; }
.paintwork { fill: var(--pine); }
.lit { fill: #ffeeb8; }
.bricks { stroke: #a24b32; stroke-width: 7; stroke-dasharray: 20 28; }
.shutter { stroke: #b3a78f; stroke-width: 170; stroke-dasharray: 2 8; }
.on-show { stroke: var(--ink); stroke-width: 0.6; stroke-linejoin: round; }
