.chart { padding: 0.5rem 0.75rem 1.6rem var(--chart-gutter, 3.25rem); font-size: 0.78rem; user-select: none; }
.chart > svg { display: block; width: 100%; height: var(--chart-height, 12rem); overflow: visible; }
.stretched { overflow: visible; }
.stretched :global(*) { vector-effect: non-scaling-stroke; stroke-linejoin: round; stroke-linecap: round; }
.grid { stroke: var(--border); }
.base { stroke: var(--muted-foreground); }
text { fill: var(--muted-foreground); font-variant-numeric: tabular-nums; }
.x-tick { text-anchor: middle; }
.y-tick { text-anchor: end; dominant-baseline: central; }
