.color-bar {
  display: flex;
  gap: 0.5rem 1.25rem;
  padding: 0.55rem 1rem 0.7rem;
  background: var(--panel);
  border-top: 1px solid var(--line);
}

.current { justify-items: center; align-content: end; gap: 0.2rem; margin: 0; }
.current input { width: 4.2rem; height: 3rem; padding: 0; border: 0; background: none; cursor: pointer; }
.current code { padding: 0; font: 0.8rem var(--mono); background: none; }

.in-scene { flex: 1; min-width: 0; }

/* Two rows, which scroll sideways, so that the stage doesn't change size as colors are added. */
.choices {
  display: grid;
  grid-template-rows: auto auto;
  grid-auto-flow: column;
  justify-content: start;
  gap: 3px;
  margin: 0 -3px -3px;
  padding: 3px;
  overflow-x: auto;
  scrollbar-width: thin;
}

button { display: flex; min-height: 0; padding: 0; border-radius: 2px; }
button[aria-pressed="true"] { outline: 2px solid #fff; outline-offset: 1px; }

@media (max-width: 640px) {
  .color-bar { gap: 0.75rem; }
  .stock { max-width: 30%; }
}
