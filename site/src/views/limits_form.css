.fields { display: grid; grid-template-columns: repeat(6, 1fr); gap: 0.5rem; }

label {
  grid-column: span 2;
  gap: 0.2rem;
  margin: 0;
  font-size: 0.82rem;
  font-weight: 400;
  color: var(--muted-foreground);
}

label.half { grid-column: span 3; }

input, select { width: 100%; min-width: 0; color: var(--foreground); background-color: var(--well); }
input { font-family: var(--mono); }
input:invalid { border-color: var(--color-flaw); }
