.speed-chart { --chart-height: 15.5rem; }
.speed-chart > header { margin-bottom: 1.25rem; }
p { margin: 0.2rem 0 -0.4rem 3.25rem; color: var(--muted-foreground); font-size: 0.8rem; text-align: center; }
.speed-chart :global(#speed-chart) { cursor: crosshair; touch-action: pan-y; }
.speed-chart > :global(input) { display: block; width: calc(100% - 4rem + 8px); margin: 0 0 0 calc(3.25rem - 4px); }

.time { fill: none; stroke: var(--foreground); stroke-width: 2.25; }

pattern rect { fill: var(--impossible); opacity: 0.2; }
.band rect { fill: var(--charging); opacity: 0.04; }
.band.shaded rect { opacity: 0.14; }
.band.impossible rect { fill: url(#hatching); opacity: 1; }
.band text { fill: var(--muted-foreground); text-anchor: middle; }
.band.impossible text { fill: var(--impossible); font-size: 0.9rem; font-weight: 700; }
.upright { writing-mode: vertical-rl; }

circle { stroke: var(--panel); stroke-width: 2; }
.best { fill: var(--best); }
.cursor { fill: var(--foreground); }
.cursor line { stroke: var(--muted-foreground); stroke-dasharray: 3 3; }
.best text, .cursor text { font-size: 0.85rem; font-weight: 700; stroke: var(--panel); stroke-width: 4; stroke-linejoin: round; paint-order: stroke; }

@media (max-width: 40rem) {
  .speed-chart { --chart-height: 14rem; }
}
