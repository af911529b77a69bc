.lanes { display: grid; gap: 6px; }
header { display: flex; flex-wrap: wrap; align-items: baseline; gap: 0 12px; }
h3 { flex: 1; margin: 0; font-size: 1rem; white-space: nowrap; }
small, .key { color: var(--muted-foreground); font-size: 0.8rem; }

[data-activity="standing"] { --fill: color-mix(in srgb, var(--foreground) 16%, var(--card)); }
[data-activity="held"] { --fill: var(--red); }
[data-activity="running"] { --fill: #8a55d0; }
.key::before { content: ""; display: inline-block; width: 10px; height: 10px; margin-right: 4px; border-radius: 2px; background: var(--fill); }

.lane { display: grid; grid-template-columns: 6.2rem 1fr 5rem; align-items: center; gap: 0 8px; }
.who { display: grid; grid-row: span 2; line-height: 1.2; }
.who strong { font-size: 0.88rem; font-weight: 600; }
.total { text-align: end; white-space: nowrap; }
.booked { grid-column: 2 / -1; line-height: 1; }

.bar { position: relative; height: 24px; }
.bar button { position: absolute; top: 3px; min-width: 0; height: 18px; min-height: 0; padding: 0; border-radius: 3px; background: var(--fill); box-shadow: inset -1px 0 var(--card); }
.bar button[data-activity="standing"] { background: linear-gradient(var(--fill), var(--fill)) center / 100% 4px no-repeat; }
.playhead { position: absolute; inset-block: 0; width: 2px; margin-left: -1px; border-radius: 1px; background: var(--foreground); pointer-events: none; }
