.log { max-height: 19rem; margin: 0; padding: 0; overflow-y: auto; list-style: none; }
li { margin: 0; }
button { display: flex; align-items: baseline; justify-content: start; gap: 10px; width: 100%; padding: 5px 6px; border-radius: 6px; text-align: start; }
button:hover { background: var(--muted); }
.step { flex: none; width: 1.7rem; text-align: end; }
