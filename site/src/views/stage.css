.stage {
  flex: 1;
  min-height: 0;
  container-type: size;
  background: radial-gradient(#1d1b30 1px, transparent 1px) 0 0 / 16px 16px var(--well);
}

.stage :global(.zoomable-frame) { background: none; border: 0; border-radius: 0; }

/* The zoom buttons stand in a column, in the margin beside the scene. */
@media (min-width: 641px) {
  .stage :global(div:has(> button)) { flex-direction: column; }
}

svg {
  position: absolute;
  inset: 0;
  width: 100%;
  height: 100%;
  fill: none;
  pointer-events: none;
}

.grid-lines { stroke: #fff; stroke-opacity: 0.16; stroke-width: calc(0.7 * var(--hair)); }
.linked { stroke: var(--linked); stroke-opacity: 0.7; stroke-width: calc(1.25 * var(--hair)); }
.halo { stroke: #000; stroke-opacity: 0.75; stroke-width: calc(4.5 * var(--hair)); }
.marked { stroke: var(--flaw); stroke-width: calc(2.25 * var(--hair)); }

.repainted { stroke: var(--good); stroke-width: calc(2.25 * var(--hair)); }
.changed { stroke: var(--good); stroke-width: var(--hair); }

.cursor-edge { stroke: #000; stroke-width: calc(3 * var(--hair)); }
.cursor { stroke: #fff; stroke-width: var(--hair); }

.culprits { fill: #fff; animation: blink 1.4s steps(1) infinite; }
.culprits.crowded { fill-opacity: 0.45; }
.culprit-edges { stroke: #fff; stroke-width: var(--hair); }

@keyframes blink { 50% { opacity: 0; } }

@media (prefers-reduced-motion: reduce) {
  .culprits { animation: none; opacity: 0.6; }
}
