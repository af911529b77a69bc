.log { max-height: 14rem; margin: 0; padding: 8px 0 0; border-top: 1px solid var(--border); overflow-y: auto; list-style: none; }
li { margin: 0; }
button { display: flex; align-items: baseline; justify-content: start; gap: 10px; width: 100%; padding: 4px 2px; font-size: 0.88rem; border-radius: 6px; text-align: start; }
button:hover { background: var(--muted); }
.step { flex: none; width: 1.7rem; text-align: end; }
