.verdict {
  display: flex;
  align-items: center;
  gap: 1.75rem;
  /* The height stays put as the words change, so the chart below doesn't hop about. */
  min-height: 11.5rem;
  padding: 1.25rem 1.75rem;
  border: 0;
  color: #f2fbf7;
  background: radial-gradient(120% 160% at 0 0, #11594a, #0b2a2c 65%);
}

.sign {
  flex: none;
  display: grid;
  place-content: center;
  width: 8.25em;
  aspect-ratio: 1;
  border: 0.7em solid #2fd69b;
  border-radius: 50%;
  color: #0b2a2c;
  background: white;
  box-shadow: 0 0 0 0.2em white, 0 0.5em 2.5em #2fd69b55;
  font-weight: 600;
  line-height: 1;
  text-align: center;
}
.sign b { font-size: 3em; font-weight: 800; letter-spacing: -0.04em; }
.no-entry { border: 0; background: #dc3545; box-shadow: 0 0 0 0.2em white; }
.no-entry::before { content: ""; width: 5.75em; height: 1.4em; background: white; }

.words { display: grid; gap: 0.35rem; overflow-wrap: anywhere; }
h2, p, ul { margin: 0; }
h2 { font-size: 1.9rem; line-height: 1.15; letter-spacing: -0.02em; }
.advice { font-size: 1.15rem; }
.advice b { color: #6ff0c0; font-weight: 600; }
.time { white-space: nowrap; }
ul { display: grid; gap: 0.2rem; margin-top: 0.35rem; padding: 0; color: #bcd8d1; }
li { display: flex; gap: 0.5rem; margin: 0; }
li :global(svg) { flex: none; margin-top: 0.2em; }

@media (max-width: 40rem) {
  .verdict { display: grid; grid-template-columns: auto 1fr; gap: 0.6rem 1rem; padding: 1.1rem; }
  .sign { font-size: 0.6rem; }
  .words { display: contents; }
  .advice { font-size: 1.05rem; }
  h2 { font-size: 1.5rem; }
  p, ul { grid-column: 1 / -1; }
}

.reminder { display: none; }
.reminder b { color: #6ff0c0; }

@media (max-width: 58rem) {
  .reminder { display: block; position: sticky; top: 0.4rem; z-index: 1; margin: 0.6rem 0 0.25rem; padding: 0.5rem; border-radius: 2rem; color: #f2fbf7; background: #0f453c; text-align: center; }
}
