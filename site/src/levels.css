nav { display: flex; flex-wrap: wrap; gap: 0.25rem; }

button {
  display: grid;
  justify-items: center;
  gap: 0.3rem;
  width: auto;
  padding: 0.4rem 0.8rem 0.5rem;
  border-radius: var(--radius);
  color: var(--muted-foreground);
  font-weight: 600;
  white-space: nowrap;
}
button:enabled:hover, button[aria-pressed="true"] { background: var(--muted); color: var(--foreground); }

.pips { display: flex; gap: 3px; }
i { width: 0.9rem; height: 4px; border-radius: 2px; background: color-mix(in oklab, currentColor 22%, transparent); }
.passed { background: var(--primary); }

@media (width < 44rem) {
  nav { display: grid; grid-template-columns: repeat(3, 1fr); width: 100%; gap: 0; }
  button { padding-inline: 0.3rem; font-size: 0.75rem; }
  i { width: 0.6rem; }
}
