.desk { display: grid; grid-template-columns: minmax(0, 1fr); gap: 10px; max-width: 1720px; margin: 0 auto; padding: 8px 16px 24px; }

.masthead { display: flex; flex-wrap: wrap; align-items: center; gap: 4px 20px; }
h1 { display: flex; align-items: center; gap: 10px; margin: 0; font-size: 1.25rem; white-space: nowrap; }
.references { display: flex; margin-inline-start: auto; }
.done { display: flex; color: #16a35a; }

.drill { display: grid; grid-template-columns: 22.5rem minmax(0, 1fr); gap: 12px; align-items: start; margin: 0; padding: 0; }
.preparation { display: grid; gap: 12px; }
.operation { display: grid; grid-template-columns: minmax(0, 6fr) minmax(0, 5fr); gap: 12px; }
.record { display: grid; gap: 12px; align-content: start; }
.panel { grid-column: 1 / -1; overflow: hidden; border-radius: 12px; background: var(--panel); }

/* The zoom buttons move to the corner that has no track in it. */
.plan :global(div:has(> button)) { inset: 8px auto auto 8px; }

/* On a laptop the top bar is closer set, to leave room in one row for a tick on every tab. */
@media (1100px < width < 1560px) {
  .masthead { column-gap: 14px; }
  h1 { gap: 8px; font-size: 1rem; }
  .drills { flex-grow: 1; justify-content: space-between; gap: 12px; max-width: 52rem; }
  .drills :global([role="tab"]) { gap: 2px; font-size: 0.8125rem; }
  .done :global(svg) { width: 12px; height: 12px; }
  .references button { padding-inline: 6px; }
  .references :global(svg) { display: none; }
}

/* In a wider font the tabs scroll, and it's still one row. */
@media (min-width: 1280px) {
  .masthead { flex-wrap: nowrap; }
  .drills { min-width: 0; }
}

/* With no room for a side column, the drill's task comes first, and then the junction. */
@media (max-width: 1100px) {
  .drill { grid-template-columns: repeat(2, minmax(0, 1fr)); }
  .preparation, .operation { display: contents; }
  .task { grid-column: 1 / -1; order: -3; }
  .panel { order: -2; }
  .explanation { order: -1; }
  .drills { order: 1; flex: 1 1 100%; min-width: 0; }
}

@media (max-width: 700px) {
  .desk { padding-inline: 8px; }
  .drill { grid-template-columns: minmax(0, 1fr); gap: 8px; }
  .references { margin-inline-start: -8px; }
  .plan :global(.diagram) { box-sizing: content-box; padding-block: 48px 24px; }
}
