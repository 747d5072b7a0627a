.setting { display: flex; flex-flow: row wrap; align-items: center; gap: 0.25rem 0.5rem; margin-block: -0.4rem; }
.setting > * { width: auto; margin: 0; }
label { font-weight: 600; }
/* The field is measured in its own digits, since a touch screen has larger text and more padding. */
.setting input { flex: none; box-sizing: content-box; width: 7ch; }
[role="status"] { color: var(--muted-foreground); }
