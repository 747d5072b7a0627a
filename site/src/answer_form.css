.answer { display: grid; gap: 1rem; }

fieldset { display: grid; grid-template-columns: 1fr 1fr; gap: 0.5rem; margin: 0; padding: 0; border: 0; }
legend, .speed label { margin-bottom: 0.4rem; padding: 0; font-size: 1rem; font-weight: 600; }

.way {
  position: relative;
  display: grid;
  grid-template-columns: 1fr;
  justify-items: center;
  gap: 0.3rem;
  padding: 0.75rem 0.25rem;
  border: 1.5px solid var(--input);
  border-radius: var(--radius);
  font-weight: 500;
}
.way :global(svg) { width: 1.75rem; height: 1.75rem; }
.way input { position: absolute; inset: 0; width: 100%; height: 100%; margin: 0; opacity: 0; cursor: pointer; }
.way:hover { background: var(--muted); }
.way:has(:checked) { border-color: var(--primary); background: var(--primary); color: var(--primary-foreground); }
.way:has(:focus-visible) { outline: 2px solid var(--ring); outline-offset: 2px; }

.speed { display: grid; }
.speed .input { height: 2.75rem; }
.speed input { font-size: 1.15rem; }
.speed small { margin-top: 0.35rem; color: var(--muted-foreground); }

.buttons { display: flex; gap: 0.5rem; }
.buttons button { min-height: 2.75rem; }
.buttons .primary { flex: 1; font-size: 1rem; }
