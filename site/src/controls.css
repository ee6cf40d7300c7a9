.controls { padding: 0.5rem 1.25rem 1.25rem; }
.controls :global([role=tab]) { flex: 1; justify-content: center; }
.dials { display: grid; gap: 0.9rem; margin-top: 1rem; }
.dial { display: grid; grid-template-columns: 1fr auto; align-items: center; gap: 0.2rem 0.5rem; }
.dial > input { grid-column: 1 / -1; width: 100%; margin: 0; }
