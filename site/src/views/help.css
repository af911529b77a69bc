.halves { display: grid; grid-template-columns: repeat(auto-fit, minmax(16rem, 1fr)); gap: 16px 32px; }
.halves > div { display: grid; gap: 8px; align-content: start; }
h2 { outline: none; }
h3 { margin: 0; font-size: 1rem; }
ul { margin: 0 0 8px; padding-inline-start: 1.1rem; }
.stage { display: flex; align-items: baseline; gap: 10px; }
