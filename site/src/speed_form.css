.setting { display: flex; flex-flow: row wrap; align-items: center; gap: 0.25rem 0.5rem; margin-block: -0.4rem; }
.setting > * { width: auto; margin: 0; }
label { font-weight: 600; }
.setting .input { width: 6.5rem; }
input { min-width: 0; }
[role="status"] { color: var(--muted-foreground); }
