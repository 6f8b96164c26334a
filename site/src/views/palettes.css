.palettes {
  display: grid;
  grid-template-columns: 1fr 1fr;
  gap: 2px 0.5rem;
  margin: 0;
  padding: 0;
  list-style: none;
}

.palettes.long { grid-template-columns: 1fr; }

li { display: flex; align-items: center; gap: 1px; margin: 0; padding: 2px; border-radius: 3px; }
li.linked { outline: 2px solid var(--linked); }

.number {
  flex: none;
  width: 1.2rem;
  font: 0.75rem var(--mono);
  text-align: center;
  color: var(--muted-foreground);
}

.unused, li :global(.swatch) { flex: 1; width: auto; height: 1.45rem; }

.unused {
  background: repeating-linear-gradient(135deg, var(--line) 0 1px, var(--well) 1px 5px);
}
