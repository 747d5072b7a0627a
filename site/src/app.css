main { display: grid; grid-template-columns: minmax(0, 1fr); gap: 1rem; max-width: 88rem; margin: 0 auto; padding: 0.75rem 1.5rem 4rem; }

header { display: flex; flex-wrap: wrap; align-items: center; justify-content: space-between; gap: 0.75rem 1.5rem; }
h1 { display: flex; align-items: center; gap: 0.5rem; font-size: 1.4rem; font-weight: 800; }
hgroup p { margin: 0; font-size: 0.85rem; }
h1 :global(svg) { width: 1.7rem; height: 1.7rem; color: var(--primary-text); }
.alert { margin: 0; }

.workshop {
  display: grid;
  grid-template: "stage panel" 1fr "trace panel" auto / minmax(0, 1fr) 23rem;
  overflow: clip;
  border: 1px solid var(--border);
  border-radius: 14px;
  background: var(--card);
}

@media (width < 82rem) {
  .workshop { grid-template-areas: "stage panel" "trace trace"; }
}

@media (width < 60rem) {
  main { padding: 0.75rem 0.6rem 3rem; }
  hgroup p { font-size: 0.75rem; }
  .workshop { grid-template: "stage" "panel" "trace" / minmax(0, 1fr); }
}
