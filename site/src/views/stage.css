.stage {
  flex: 1;
  min-height: 0;
  container-type: size;
  background: radial-gradient(#1d1b30 1px, transparent 1px) 0 0 / 16px 16px var(--well);
}

.stage :global(.zoomable-frame) { background: none; border: 0; border-radius: 0; }

/* The zoom buttons stand in a column, in the margin beside the scene. */
.stage :global(div:has(> button)) { flex-direction: column; }

svg {
  position: absolute;
  inset: 0;
  width: 100%;
  height: 100%;
  fill: none;
  pointer-events: none;
}

.grid-lines { stroke: #fff; stroke-opacity: 0.16; stroke-width: 0.14; }
.linked { stroke: var(--linked); stroke-width: 0.3; }
.halo { stroke: #000; stroke-opacity: 0.75; stroke-width: 1.1; }
.marked { stroke: var(--flaw); stroke-width: 0.55; }

.repainted { stroke: var(--good); stroke-width: 0.55; }
.changed { stroke: var(--good); stroke-width: 0.16; }

.cursor-edge { stroke: #000; stroke-width: 0.45; }
.cursor { stroke: #fff; stroke-width: 0.2; }

.culprits {
  fill: #fff;
  stroke: #fff;
  stroke-width: 0.18;
  animation: blink 1.4s steps(1) infinite;
}

@keyframes blink { 50% { fill-opacity: 0; } }

@media (prefers-reduced-motion: reduce) {
  .culprits { animation: none; fill-opacity: 0.6; }
}
