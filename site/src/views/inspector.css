.inspector { display: grid; gap: 12px; align-content: start; }
.picker { display: flex; flex-wrap: wrap; gap: 4px; }
.picker button { gap: 5px; padding-inline: 8px; }
.picker [aria-pressed="true"] { background: var(--foreground); color: var(--background); }
