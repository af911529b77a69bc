h2, dl, dd { margin: 0; }
h2 { font-size: 1.25rem; }

.report { display: grid; gap: 12px; }
header { display: flex; flex-wrap: wrap; align-items: center; justify-content: space-between; gap: 8px; }
dl { display: grid; grid-template-columns: auto 1fr; gap: 8px 20px; }
dt { margin: 0; color: var(--muted-foreground); }
.by-hand { justify-self: start; }
