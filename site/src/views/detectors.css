h2, h3, p, dl, dd { margin: 0; }
h2 { font-size: 1.25rem; }
h3 { font-size: 1rem; }

.report { display: grid; gap: 12px; }
header { display: flex; flex-wrap: wrap; align-items: center; justify-content: space-between; gap: 8px; }
dl { display: grid; grid-template-columns: auto 1fr; gap: 8px 20px; }
dt { margin: 0; color: var(--muted-foreground); }
.by-hand { justify-self: start; }

.faults { display: grid; gap: 4px; outline: none; }
.faults p { font-size: 0.88rem; }
.fault { display: flex; align-items: center; gap: 8px; }
.fault .link { color: inherit; text-decoration: none; }
.fault .end { margin-inline-start: auto; }
