.input { display: inline-flex; width: var(--box-width, 7.25rem); gap: 0.3rem; }
.input input { width: 100%; min-width: 0; padding-inline-end: 0; text-align: end; font-weight: 600; font-variant-numeric: tabular-nums; }
.unit { flex: 0 0 var(--unit-width, 2.6rem); font-size: 0.8rem; white-space: nowrap; }
