.toolbar {
  display: flex;
  flex-wrap: wrap;
  align-items: center;
  gap: 0.5rem 0.75rem;
  padding: 0.5rem 1rem;
  background: var(--panel);
  border-bottom: 1px solid var(--line);
}

.segmented { background: var(--well); }
.segmented button { width: 2.3rem; padding: 0; }
.segmented button[aria-pressed="true"] { color: var(--primary-foreground); background: var(--primary); }

.nib { aspect-ratio: 1; background: currentColor; }

.held { display: flex; align-items: center; gap: 0.25rem; }
.held :global(canvas) { height: 2rem; max-width: 4rem; outline: 1px solid var(--line); }

.switches { display: flex; gap: 0.9rem; margin-left: auto; }
.switches label { margin: 0; font-weight: 400; }
