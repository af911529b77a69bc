@import "stet/look";

/* The purple of a Mumbai local. */
@palette { color: #6a33ad }

/* The panel is dark in either theme, as a signal box's is. */
:root {
  --panel: #10141f;
  --panel-text: #dfe4f1;
  --panel-muted: #98a2ba;
  --red: #ff4550;
  --yellow: #ffd028;
  --green: #2fdc7e;
  --locked: #ffc46b;
}

[data-aspect="red"] { --lamp: var(--red); }
[data-aspect="yellow"] { --lamp: var(--yellow); }
[data-aspect="green"] { --lamp: var(--green); }

/* The track and its legend share these. */
.rail { fill: none; stroke: #566180; stroke-width: 8; stroke-linejoin: round; transition: stroke 0.25s; }
.rail[data-light="checked"] { stroke: #63b3ff; }
.rail[data-light="locked"] { stroke: var(--locked); }
.rail[data-light="cleared"] { stroke: var(--green); }
.rail[data-light="occupied"] { stroke: var(--red); }
.rail[data-light="failed"] { stroke: var(--red); stroke-dasharray: 6 5; }

html, body { background: color-mix(in srgb, var(--primary) 5%, var(--background)); }

.card { min-width: 0; padding: 14px 16px; }

dialog.broad { width: min(50rem, calc(100vw - 2rem)); max-width: none; }

span.lamp { flex: none; width: 0.75em; height: 0.75em; border-radius: 50%; background: var(--lamp); box-shadow: 0 0 0.4em var(--lamp); }
