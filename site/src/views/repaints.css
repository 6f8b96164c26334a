section:focus { outline: none; }

.offers { display: grid; gap: 0.35rem; margin: 0; padding: 0; list-style: none; }
.offers:empty { display: none; }

.offer { margin: 0; background: var(--raised); border: 1px solid transparent; border-radius: var(--radius); }
.offer.full { border-color: color-mix(in srgb, var(--primary) 55%, transparent); }
.offer:hover { border-color: var(--muted-foreground); }
.offer.open { border-color: var(--good); }

.offer > button { display: flex; align-items: center; justify-content: start; gap: 0.75rem; width: 100%; padding: 0.4rem 0.5rem; }

.change { display: flex; flex: none; align-items: center; color: var(--muted-foreground); }

.change :global(canvas) {
  width: 40px;
  height: 40px;
  object-fit: contain;
  outline: 1px solid var(--line);
}

.words { display: grid; text-align: start; }
.words small { color: var(--muted-foreground); }
.full strong { color: var(--primary-text); }

.decision { display: grid; gap: 0.6rem; padding: 0.3rem 0.6rem 0.6rem; }
.decision .row { --gap: 0.25rem; }
.decision .segmented { background: var(--well); }

dl { display: grid; grid-template-columns: 1fr auto; gap: 0.1rem; margin: 0; }
dt { font-weight: 400; color: var(--muted-foreground); }
dd { margin: 0; font-family: var(--mono); text-align: end; }

.decision [aria-pressed="true"] { background: var(--line); }
