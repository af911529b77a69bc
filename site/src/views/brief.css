.brief { display: grid; gap: 8px; }
h2, p, ul, li { margin: 0; }
h2 { font-size: 1.25rem; }
ul { display: grid; gap: 6px; padding: 0; list-style: none; }

.goal { display: flex; gap: 8px; }
.goal > :global(svg) { flex: none; width: 19px; height: 19px; margin-top: 1px; color: var(--muted-foreground); }
.goal.met > :global(svg) { color: #16a35a; }
.goal.missed > :global(svg) { color: var(--destructive); }
.goal div { display: grid; }
.goal strong { font-weight: 600; }
.goal small { color: var(--muted-foreground); font-size: 0.88rem; }

.solved { display: grid; gap: 8px; justify-items: start; padding: 10px 12px; border-radius: 8px; background: color-mix(in srgb, var(--green) 20%, var(--card)); }
