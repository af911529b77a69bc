h3, p { margin: 0; }
h3 { font-size: 1rem; }

.faults { display: grid; gap: 4px; outline: none; }
.faults p { font-size: 0.88rem; }
.fault { display: flex; align-items: center; gap: 8px; }
.fault .link { color: inherit; text-decoration: none; }
.fault .end { margin-inline-start: auto; }
