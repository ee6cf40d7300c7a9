@import "stet/look";

@palette { color: #0b8a66 }

:root {
  --radius: 0.6rem;
  --panel: light-dark(#fff, #141d1c);
  --driving: light-dark(#2f6fd6, #6aa4ff);
  --charging: light-dark(#e0900b, #f5b942);
  --stopping: light-dark(#8a5cc7, #b596e8);
  --best: light-dark(#0b8a66, #2fd69b);
  --impossible: light-dark(#c62f3e, #ff8590);
}

html, body { background: light-dark(#eef3f1, #0a100f); }

.page { max-width: 80rem; margin-inline: auto; padding: 1.1rem 1.5rem 2rem; }
.page > header { display: flex; flex-wrap: wrap; align-items: center; justify-content: space-between; gap: 0.75rem; margin-bottom: 1rem; }
.page > header .row > * { background: light-dark(#dde7e3, #222b29); }
h1 { display: flex; align-items: center; gap: 0.4rem; font-size: 1.4rem; }
h1 svg { flex: none; color: var(--best); fill: currentColor; }

main { display: grid; grid-template: "controls answer" auto "controls details" 1fr / 21rem minmax(0, 1fr); align-items: start; gap: 1rem; }
.answer, .details { display: grid; grid-template-columns: minmax(0, 1fr); gap: 1rem; }
.answer { grid-area: answer; }
.details { grid-area: details; }

main section, main aside { border: 1px solid var(--border); border-radius: 1rem; background: var(--panel); }
main section { padding: 1.1rem 1.5rem 1.25rem; }
section > header { display: flex; flex-wrap: wrap; align-items: center; justify-content: space-between; gap: 0.5rem; min-height: 2rem; margin-bottom: 0.5rem; }
section > header h2 { margin: 0; font-size: 1.1rem; }
h2 small, h3 small { color: var(--muted-foreground); font-weight: 400; }

.assumptions ul { display: grid; gap: 0.4rem; margin: 0; padding-inline-start: 1.1rem; color: var(--muted-foreground); }

/* A setting's name, with its hint below. */
.name { display: grid; font-weight: 550; line-height: 1.25; }
.name small { color: var(--muted-foreground); font-weight: 400; }

/* The controls stay beside whichever result is being read. */
main aside { grid-area: controls; position: sticky; top: 1rem; max-height: calc(100dvh - 2rem); overflow-y: auto; }

@media (max-width: 58rem) {
  .page { padding: 0.9rem 0.75rem; }
  h1 { font-size: 1.15rem; }
  main { grid-template: "answer" "controls" "details" / minmax(0, 1fr); }
  main section { padding-inline: 1rem; }
  main aside { position: static; max-height: none; overflow: visible; }
}
