.controls { padding: 0.5rem 1.25rem 1.25rem; }
.controls :global([role=tab]) { flex: 1; justify-content: center; }
.dials { display: grid; grid-template-columns: minmax(0, 1fr); gap: 1.1rem; margin-top: 1rem; }
.dial { position: relative; display: grid; grid-template-columns: 1fr auto; align-items: center; gap: 0.2rem 0.5rem; }
.dial > :global(input) { grid-column: 1 / -1; width: 100%; margin: 0; }

/* It takes no room, since it goes when an entry ends, and that may be in the middle of a click. */
.dial > :global(.entered) { position: absolute; right: 0; bottom: 100%; line-height: 1.2; }
