/* It's as large as fits in the stage, which is its container. */
.easel {
  position: relative;
  width: min(100cqw - 6rem, (100cqh - 2rem) * var(--aspect));
  box-shadow: 0 0 0 1px var(--line), 0 8px 40px #000;
  cursor: crosshair;
  touch-action: none;
}

.easel.panning { cursor: grab; }
.easel :global(canvas) { width: 100%; }

@media (max-width: 640px) {
  .easel { width: min(100cqw - 1rem, (100cqh - 1rem) * var(--aspect)); }
}
