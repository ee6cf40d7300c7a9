.badge { margin-inline-start: 0.35rem; vertical-align: 0.1em; }
.shortfall { margin: 0; overflow-wrap: anywhere; }

.driving { --color: var(--driving); }
.charging { --color: var(--charging); }
.stopping { --color: var(--stopping); }

.bar { display: flex; height: 0.8rem; overflow: hidden; border-radius: 1rem; }
.bar span { background: var(--color); transition: flex-grow 0.15s; }

.sum { display: flex; flex-wrap: wrap; gap: 0 3.25rem; margin: 0.7rem 0 1.5rem; }
.sum > div { position: relative; display: block; white-space: nowrap; }
.sum > div + div::before { content: "+"; position: absolute; top: 1.2rem; left: -2rem; color: var(--muted-foreground); font-size: 1.25rem; }
.sum > div.total::before { content: "="; }
dt { display: flex; align-items: center; gap: 0.35rem; color: var(--muted-foreground); font-size: 0.85rem; }
div:not(.total) > dt::before { content: ""; width: 0.55rem; height: 0.55rem; border-radius: 50%; background: var(--color); }
dd { margin: 0; font-size: 1.25rem; font-weight: 650; font-variant-numeric: tabular-nums; }
dd small { margin-inline-start: 0.3rem; color: var(--muted-foreground); font-size: 0.85rem; font-weight: 400; }

@media (max-width: 70rem) {
  dd small { display: block; margin: 0; }
}

@media (max-width: 40rem) {
  .sum { gap: 0 1.2rem; }
  .sum > div + div::before { left: -0.9rem; font-size: 0.95rem; }
  dt { font-size: 0.75rem; }
  dd { font-size: 0.95rem; }
  dd small { font-size: 0.75rem; }
}
