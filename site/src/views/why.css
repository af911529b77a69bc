.why { display: grid; gap: 8px; }
h2, h3, p { margin: 0; }
h2 { font-size: 1.25rem; }
h3 { font-size: 1rem; }
h3 small { color: var(--muted-foreground); font-size: inherit; font-weight: 400; }

.progress, .option { display: flex; flex-wrap: wrap; align-items: center; justify-content: space-between; gap: 6px 16px; }
.cancelled { padding: 6px 12px; border-radius: 8px; background: color-mix(in srgb, var(--locked) 25%, var(--card)); }
.cancel { display: flex; flex-wrap: wrap; gap: 6px; }

.phases { display: flex; gap: 2px; margin: 0 6px 0 0; padding: 0; list-style: none; }
.phases li {
  display: flex;
  align-items: center;
  justify-content: center;
  gap: 3px;
  width: 5.2rem;
  margin: 0 -6px 0 0;
  padding: 4px 0;
  background: var(--muted);
  color: var(--muted-foreground);
  font-size: 0.85rem;
  font-weight: 600;
  text-transform: capitalize;
  clip-path: polygon(0 0, calc(100% - 8px) 0, 100% 50%, calc(100% - 8px) 100%, 0 100%, 8px 50%);
}
.phases .done { background: color-mix(in srgb, var(--green) 25%, var(--card)); color: var(--foreground); }
.phases [aria-current="step"] { background: var(--foreground); color: var(--background); }

.reasons { --calm: #3f8cd6; display: grid; gap: 4px; margin: 0; padding: 0; list-style: none; }
.reasons li {
  display: flex;
  align-items: center;
  gap: 12px;
  margin: 0;
  padding: 6px 10px 6px 12px;
  border-radius: 8px;
  background: color-mix(in srgb, var(--red) 9%, var(--card));
}
.reasons li > :global(svg) { flex: none; width: 20px; height: 20px; color: var(--destructive); }
.reasons .calm { background: color-mix(in srgb, var(--calm) 10%, var(--card)); }
.reasons .calm > :global(svg) { color: var(--calm); }
.reasons div { display: grid; flex: 1; }
.reasons small { color: var(--muted-foreground); font-size: 0.88rem; }
.reasons button { flex: none; background: var(--card); }
