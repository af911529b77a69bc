.player { display: grid; gap: 10px; padding: 12px 16px; background: #191f2f; }

.narration { display: flex; align-items: center; gap: 12px; min-height: 1.6em; margin: 0; font-size: 1.1rem; color: white; }

.transport { display: flex; flex-wrap: wrap; align-items: center; gap: 10px 16px; }
.transport input { flex: 1 1 10rem; width: auto; }
.buttons { display: flex; gap: 6px; }
.play { min-width: 6.2rem; }
.counter { min-width: 7.2rem; color: var(--panel-muted); }

.kind {
  flex: none;
  width: 5.2rem;
  padding: 2px 0;
  border-radius: 5px;
  background: #c4cadb;
  color: #10141f;
  font-size: 0.72rem;
  font-weight: 700;
  letter-spacing: 0.05em;
  text-align: center;
  text-transform: uppercase;
}
.kind:is([data-kind="check"], [data-kind="set"]) { background: #8cc7ff; }
.kind:is([data-kind="lock"], [data-kind="release"]) { background: var(--locked); }
.kind:is([data-kind="wait"], [data-kind="detector"]) { background: #ff8f96; }
.kind[data-kind="clear"] { background: #62e69f; }
.kind[data-kind="time"] { background: #ffe6bd; }
.kind[data-kind="train"] { background: #cfb0f7; }

@media (max-width: 700px) {
  .narration { min-height: 4.5em; font-size: 1rem; }
  .buttons { flex: 1 1 100%; }
  .buttons > :not(.icon) { flex: 1; }
  .transport input { flex-basis: 100%; }
  .counter { flex: 1; }
}
