.letter {
  display: inline-block;
  width: 1.45em;
  border-radius: 50%;
  background: var(--paint);
  color: var(--stage);
  font-size: 0.92em;
  font-weight: 700;
  line-height: 1.45;
  text-align: center;
}

.mark { font-size: 0.85rem; }

strong { color: var(--foreground); }
.rpm { white-space: nowrap; }
