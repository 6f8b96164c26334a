.earlier-scene { display: flex; align-items: center; gap: 0.6rem; }
.earlier-scene :global(canvas) { width: 3rem; height: 3rem; object-fit: contain; }
