.panel { grid-area: panel; display: flex; flex-direction: column; gap: 1rem; padding: 1.4rem; }

.eyebrow {
  color: var(--primary-text);
  font-size: 0.78rem;
  font-weight: 700;
  letter-spacing: 0.05em;
  text-transform: uppercase;
}

.panel :global(:is(p, hgroup)) { margin-block: 0; }
.panel :global(hgroup) { display: grid; gap: 0.4rem; }
.panel :global(h2) { font-size: 1.35rem; line-height: 1.3; outline: none; }
.given { font-size: 1rem; }
.last-attempt { display: flex; flex-wrap: wrap; align-items: center; gap: 0.4rem; }

.hint { margin: 0; padding: 0; color: var(--muted-foreground); font-size: 0.88rem; }
.hint + .hint { margin-top: -0.6rem; }
.hint p { margin: 0.3rem 0; }

.next { display: grid; gap: 0.4rem; margin-top: auto; padding-top: 0.5rem; text-align: center; }
.next button { min-height: 2.75rem; font-size: 1rem; }
.next small { color: var(--muted-foreground); }
