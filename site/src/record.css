.record { display: grid; grid-template-columns: minmax(0, 1fr); gap: 0.75rem; margin-top: 1rem; }

header { display: flex; flex-wrap: wrap; align-items: center; gap: 0.5rem 2rem; }
h2 { margin-inline-end: auto; font-size: 1.15rem; }

.score { margin: 0; color: var(--muted-foreground); }
.score strong { color: var(--foreground); }
progress { display: block; width: 8.5rem; height: 5px; margin-top: 0.25rem; }

.record :global(.rule-cell) { color: var(--muted-foreground); white-space: normal; padding-block: 0.5rem; }

@media (width < 44rem) {
  header { column-gap: 1rem; }
  h2 { width: 100%; }
  progress { width: 6.5rem; }
}
