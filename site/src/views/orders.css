.orders { display: grid; gap: 8px; }
header { display: flex; align-items: center; gap: 2px; margin: 0; }
h2 { flex: 1; margin: 0; font-size: 1rem; }
p { margin: -6px 0 0; font-size: 0.88rem; }

.orders :global(ul) { gap: 2px; min-height: 0; }
.orders :global(ul > li) { gap: 2px; padding: 0 2px; }

.line { display: flex; flex: 1; align-items: center; gap: 2px; min-width: 0; }
.order { flex: 1; font-weight: 600; }
.order small { color: var(--muted-foreground); font-size: inherit; font-weight: 400; }
.line:not([data-state="unread"], [data-state="waiting"]) .order { color: var(--muted-foreground); font-weight: 400; }
.line:is([data-state="train_left"], [data-state="withdrawn"], [data-state="no_effect"]) .badge { padding-inline: 3px; font-size: 0.75rem; }
.tick { display: flex; color: var(--muted-foreground); }
.at { justify-content: end; min-width: 3.3rem; padding-inline: 3px; color: var(--muted-foreground); font-size: 0.78rem; font-weight: 400; }

.additions { display: flex; flex-wrap: wrap; align-items: center; gap: 6px 4px; }
.additions > :global(button) { gap: 3px; padding-inline: 6px 8px; }
