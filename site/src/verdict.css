.summary, .positions { font-size: 1rem; }
.summary strong, .positions strong { color: var(--foreground); }

.finding { display: grid; justify-items: start; gap: 0.4rem; padding-top: 0.9rem; border-top: 1px solid var(--border); }
.working { font-size: 1rem; font-weight: 600; }
.rule { color: var(--muted-foreground); }

.next { display: grid; gap: 0.4rem; margin-top: auto; padding-top: 0.5rem; text-align: center; }
.next button { min-height: 2.75rem; font-size: 1rem; }
.next small { color: var(--muted-foreground); }
