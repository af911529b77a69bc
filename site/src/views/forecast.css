.forecast { display: flex; flex: 1 1 100%; gap: 8px; margin: 0; font-size: 0.88rem; }
.forecast > :global(svg) { flex: none; margin-block-start: 0.2em; color: var(--warning); }
