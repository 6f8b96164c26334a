.tile-sheet { flex: 1; grid-template-rows: auto minmax(0, 1fr); min-height: 13rem; }

.rows { margin: -3px; padding: 3px; overflow-y: auto; }

.tile-row {
  display: grid;
  grid-template-columns: repeat(8, minmax(0, 1fr));
  gap: 3px;
  padding-bottom: 3px;
}

.tile { position: relative; display: block; min-height: 0; padding: 0; border-radius: 0; }
.tile :global(canvas) { width: 100%; }
.tile, .free { outline: 1px solid var(--line); outline-offset: -1px; }
.tile[aria-disabled="true"] { opacity: 1; }
.tile.over { outline: 2px solid var(--slot-flaw); }
.tile.linked { z-index: 1; outline: 2px solid var(--linked); outline-offset: 0; }
.free { background: var(--well); }

.lock {
  position: absolute;
  right: 0;
  bottom: 0;
  display: flex;
  padding: 1px;
  color: var(--locked);
  background: var(--well);
}

.lock :global(svg) { width: 9px; height: 9px; stroke-width: 3; }

@media (max-width: 1100px) {
  .rows { max-height: 22rem; }
}
