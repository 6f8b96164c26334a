.palettes {
  display: grid;
  grid-template-columns: 1fr 1fr;
  gap: 2px 0.5rem;
  margin: 0;
  padding: 0;
  list-style: none;
}

.palettes.long { grid-template-columns: 1fr; }

li { display: flex; align-items: center; gap: 1px; margin: 0; padding: 2px; border-radius: 3px; }
li.linked { outline: 2px solid var(--linked); }

.number {
  flex: none;
  width: 1.2rem;
  font: 0.75rem var(--mono);
  text-align: center;
  color: var(--muted-foreground);
}

.unused, li :global(.swatch) { flex: 1; width: auto; height: 1.45rem; }

.unused {
  background: repeating-linear-gradient(135deg, var(--line) 0 1px, var(--well) 1px 5px);
}

.lock { display: flex; flex: none; width: 0.8rem; color: var(--locked); }
.lock :global(svg) { width: 0.8rem; height: 0.8rem; }
.has-locks .number:first-child { margin-left: calc(0.8rem + 1px); }

.added { position: relative; display: flex; flex: 1; min-width: 0; }

.added::after {
  content: "+";
  position: absolute;
  top: 0;
  right: 0;
  padding: 0 1px;
  font: 700 0.7rem / 1 var(--mono);
  color: var(--good);
  background: var(--well);
}

label { margin: 0; font-weight: 400; }
.reordering { display: grid; gap: 0.25rem; }
.left { color: var(--foreground); }
