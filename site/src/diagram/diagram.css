.diagram {
  display: block;
  width: 100%;
  background: var(--panel);
  font-size: 13px;
  user-select: none;
}

.scenery text, .legend text { fill: var(--panel-muted); }
.scenery .east { text-anchor: end; }
.platform { fill: #1c2335; }
.board { fill: #f7c919; }
.scenery .station { fill: #17130a; font-size: 17px; font-weight: 800; letter-spacing: 1px; text-anchor: middle; }

.awaited { fill: none; stroke: #63b3ff; stroke-opacity: 0.2; stroke-width: 24; stroke-linejoin: round; pointer-events: none; }

.signal { cursor: pointer; outline: none; }
.signal:is(:hover, [aria-pressed="true"]) rect { stroke: white; stroke-width: 2.5; }
.signal:focus-visible rect { stroke: #8cc7ff; stroke-width: 4; }
.signal rect { fill: #05070c; stroke: #66718c; stroke-width: 1.5; }
.signal .post { fill: none; stroke: #66718c; stroke-width: 2; }
.signal text { fill: white; font-size: 14px; font-weight: 700; text-anchor: middle; }
.signal .lamp { fill: var(--lamp); filter: drop-shadow(0 0 7px var(--lamp)); }

.timer { pointer-events: none; }
.timer rect, .timer-key { fill: var(--locked); }
.timer text { fill: var(--panel); font-size: 16px; font-weight: 800; text-anchor: middle; }

.train { pointer-events: none; }
.body { fill: #f1f0f6; stroke: var(--panel); stroke-width: 1.5; }
.stripe { stroke: #7a3fc2; stroke-width: 6; }
.cab { fill: #f7c919; stroke: var(--panel); stroke-width: 1.5; }
.tag rect { fill: #5a2d96; }
.tag.held rect { fill: #c22531; }
.tag text { fill: white; font-weight: 600; text-anchor: middle; }
