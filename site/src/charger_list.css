.road { display: flex; flex-wrap: wrap; align-items: center; justify-content: space-between; gap: 0.5rem; }

.chargers { display: grid; grid-template-columns: minmax(0, 1fr); gap: 0.6rem; }
.chargers > button { justify-self: start; }
p { margin: 0; color: var(--muted-foreground); font-size: 0.85rem; }
.problem { color: var(--impossible); overflow-wrap: anywhere; }
ul { margin: 0; padding: 0; outline: 0; }
li { display: grid; grid-template-columns: minmax(0, 1fr); gap: 0.3rem; margin: 0; padding-block: 0.7rem 0.4rem; border-top: 1px solid var(--border); }
li small { color: var(--muted-foreground); font-size: 0.7rem; }

.line { display: flex; align-items: center; gap: 0.3rem; white-space: nowrap; }
.line > :global(input) { flex: 1; min-width: 0; text-overflow: ellipsis; }
.line label { display: flex; align-items: center; gap: 0.4rem; margin-inline-end: auto; font-size: 0.8rem; font-weight: 400; }
.out label { color: var(--impossible); }

.figures { display: grid; grid-auto-flow: column; grid-template: auto auto / repeat(3, minmax(0, 1fr)); gap: 0.1rem 0.35rem; --box-width: 100%; --unit-width: auto; }
