.export:has(.rebuilt) { width: 50rem; max-width: calc(100vw - 2rem); --code-max-height: 36vh; }

.rebuilt { display: flex; flex-wrap: wrap; align-items: center; gap: 1rem 1.25rem; }
.rebuilt > div { flex: 1 1 14rem; display: grid; gap: 0.4rem; }
.rebuilt :global(canvas) { height: 144px; max-width: 100%; object-fit: contain; }

.exact {
  display: flex;
  align-items: center;
  gap: 0.5rem;
  font: 700 1.05rem var(--mono);
  color: var(--good);
}
