.summary, .positions { font-size: 1rem; }
.summary strong, .positions strong { color: var(--foreground); }

.finding { display: grid; justify-items: start; gap: 0.4rem; padding-top: 0.9rem; border-top: 1px solid var(--border); }
.working { font-size: 1rem; font-weight: 600; }
.rule { color: var(--muted-foreground); }
