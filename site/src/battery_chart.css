figure { margin: 0; --chart-height: 10rem; }
figcaption { display: flex; flex-wrap: wrap; align-items: center; gap: 0.25rem 1rem; margin-bottom: 0.75rem; }
h3 { margin: 0 auto 0 0; color: var(--foreground); font-size: 0.95rem; }
.key { display: inline-flex; align-items: center; gap: 0.35rem; font-size: 0.8rem; }
.key.reserve::before { content: ""; width: 1rem; height: 0.55rem; background: var(--impossible); opacity: 0.3; }
.key.charger::before { content: ""; width: 6px; height: 6px; border-radius: 50%; background: var(--charging); }
.key.out::before { content: ""; width: 11px; height: 11px; border: 1.5px solid var(--impossible); border-radius: 50%; }

rect.reserve { fill: var(--impossible); opacity: 0.22; }
circle.charger { fill: var(--charging); }
/* A ring leaves room for a working charger at the same place. */
circle.out { fill: none; stroke: var(--impossible); stroke-width: 1.5; }
.area { fill: var(--driving); opacity: 0.1; }
.charge { fill: none; stroke: var(--driving); stroke-width: 2.25; }
.stop line { stroke: var(--charging); stroke-width: 4; stroke-linecap: round; }
.stop text { fill: var(--foreground); font-weight: 600; text-anchor: middle; }

@media (max-width: 40rem) {
  .stop text { font-size: 0.6rem; }
}
