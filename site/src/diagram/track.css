.section { cursor: pointer; outline: none; }

/* This is wider than the rail, so that a section is easy to click. */
.reach { fill: none; stroke: transparent; stroke-width: 26; stroke-linejoin: round; }
.section:hover .reach { stroke: #242c42; }
.section.chosen .reach { stroke: #343e5c; }

.unset { fill: none; stroke: #46506c; stroke-width: 3; stroke-linejoin: round; }

.name text { fill: var(--panel-text); font-size: 14px; font-weight: 700; text-anchor: middle; }
.blame { fill: #4a1620; stroke: var(--red); stroke-width: 1.5; }
.padlock rect { fill: var(--locked); }
.padlock path { fill: none; stroke: var(--locked); stroke-width: 1.8; }

.switch { pointer-events: none; }
.switch path { stroke: var(--panel); stroke-width: 2.5; stroke-linecap: round; transition: rotate 0.45s ease-in-out; }
.switch circle { fill: var(--panel); stroke: var(--panel-text); stroke-width: 2; }
.switch text { fill: var(--panel-muted); font-size: 12px; text-anchor: middle; }
.switch.reverse text { fill: var(--panel-text); }
