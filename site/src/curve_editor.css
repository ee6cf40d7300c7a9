.curve { display: grid; grid-template-columns: minmax(0, 1fr); gap: 0.5rem; --chart-height: 8.5rem; --chart-gutter: 2rem; }
.curve > button { justify-self: start; }
.curve :global(#curve-chart) { touch-action: none; }

polygon { fill: var(--charging); opacity: 0.15; }
polyline { fill: none; stroke: var(--charging); stroke-width: 2.25; }
.cap { stroke: var(--muted-foreground); stroke-dasharray: 4 4; }
text { fill: var(--muted-foreground); text-anchor: end; }

/* The clear outline makes a handle big enough for a finger. */
.handle { fill: var(--charging); stroke: transparent; stroke-width: 18; cursor: grab; }
.handle:hover { stroke: color-mix(in srgb, var(--charging) 25%, transparent); }

p { margin: 0; color: var(--muted-foreground); font-size: 0.85rem; }
p b { color: var(--foreground); }
ul { display: grid; gap: 0.35rem; margin: 0; padding: 0; outline: 0; }
li { display: flex; align-items: center; gap: 0.5rem; margin: 0; }
