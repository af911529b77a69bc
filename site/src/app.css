.desk { display: grid; grid-template-columns: 22.5rem minmax(0, 1fr); align-items: start; gap: 12px; max-width: 1720px; margin: 0 auto; padding: 12px 16px 24px; }

.masthead { grid-column: 1 / -1; display: flex; flex-wrap: wrap; align-items: center; gap: 8px 24px; }
h1 { display: flex; align-items: center; gap: 10px; margin: 0; font-size: 1.25rem; white-space: nowrap; }

main { display: grid; grid-template-columns: 6fr 5fr; gap: 12px; align-content: start; }
.panel { grid-column: 1 / -1; overflow: hidden; border-radius: 12px; background: var(--panel); }
aside { display: grid; gap: 12px; }
