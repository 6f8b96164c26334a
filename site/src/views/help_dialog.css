.help { width: 42rem; max-width: calc(100vw - 2rem); }

strong { color: var(--flaw); }

.keys { display: block; columns: 15rem; column-gap: 2rem; }
.keys :global(div) { break-inside: avoid; }
