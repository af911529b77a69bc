.desk { display: grid; grid-template-columns: minmax(0, 1fr); gap: 10px; max-width: 1720px; margin: 0 auto; padding: 8px 16px 24px; }

.masthead { display: flex; flex-wrap: wrap; align-items: center; gap: 4px 28px; }
h1 { display: flex; align-items: center; gap: 10px; margin: 0; font-size: 1.25rem; white-space: nowrap; }
.references { display: flex; margin-inline-start: auto; }
.done { display: flex; color: #16a35a; }

.drill { display: grid; grid-template-columns: 22.5rem minmax(0, 1fr); gap: 12px; align-items: start; margin: 0; padding: 0; }
.preparation { display: grid; gap: 12px; }
.operation { display: grid; grid-template-columns: minmax(0, 6fr) minmax(0, 5fr); gap: 12px; }
.record { display: grid; gap: 12px; align-content: start; }
.panel { grid-column: 1 / -1; overflow: hidden; border-radius: 12px; background: var(--panel); }
