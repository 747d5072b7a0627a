.trace {
  --right: #86e0a2;
  --wrong: #ff9c8f;
  grid-area: trace;
  display: flex;
  flex-wrap: wrap;  /* A long fraction that's cut off at the edge reads as another number. */
  gap: 0.75rem 0.2rem;
  overflow-x: auto;
  min-height: 7.25rem;
  margin: 0;
  padding: 1rem 1rem 0.75rem;
  border-top: 1px solid rgb(255 255 255 / 0.1);
  background: color-mix(in oklab, var(--stage) 82%, black);
  color: white;
  font-variant-numeric: tabular-nums;
  list-style: none;
}

li { display: flex; flex-direction: column; align-items: center; margin: 0; text-align: center; }
small { color: var(--chalk); font-size: 0.75rem; line-height: 1.3; }
.right { color: var(--right); }
.wrong { color: var(--wrong); }

.stop { flex: none; min-width: 3.75rem; white-space: nowrap; }
.name { margin-bottom: 0.3rem; font-size: 1.2rem; line-height: 1; }
.stop[aria-current="step"] .name :global(b) { outline: 2px solid white; outline-offset: 2px; }
.speed { display: flex; align-items: center; gap: 0.2rem; min-height: 1.4rem; font-weight: 700; }
.speed :global(svg) { width: 0.9rem; height: 0.9rem; }

.link-step { flex: 1 1 0; white-space: nowrap; }
.wire {
  width: calc(100% + 1.25rem);
  height: 3px;
  margin: 0.72rem 0 0.3rem;
  border-radius: 2px;
  background: rgb(255 255 255 / 0.2);
  transition: background 0.3s;
}
.ratio { color: var(--chalk); font-size: 0.8rem; line-height: 1.3; white-space: nowrap; }
.position { font-size: 0.8rem; line-height: 1.3; }
.suspect .wire { background: #f6c445; }
.faulty .wire { background: var(--wrong); }
.faulty .ratio, .faulty small { color: var(--wrong); font-weight: 700; }

/* A narrow screen has the shafts one under another. */
@media (width < 54rem) {
  .trace { flex-flow: column; gap: 0; }
  li { flex-direction: row; gap: 0.6rem; }
  .link-step { flex: none; }
  .name { margin: 0; }
  .wire { width: 3px; height: 1.3rem; margin: 0.2rem 0.7rem; }
}
