.stage {
  grid-area: stage;
  container-type: inline-size;
  display: grid;
  grid-template: 1fr auto / minmax(0, 1fr);
  align-items: center;
  background:
    linear-gradient(rgb(255 255 255 / 0.03) 1px, transparent 1px) center / 28px 28px,
    linear-gradient(90deg, rgb(255 255 255 / 0.03) 1px, transparent 1px) center / 28px 28px,
    var(--stage);
}

.controls {
  display: flex;
  align-items: center;
  gap: 0.9rem;
  min-height: 3rem;
  padding: 0 1rem 0.25rem;
  color: var(--chalk);
  font-size: 0.82rem;
}
.controls button {
  display: flex;
  align-items: center;
  justify-content: center;
  gap: 0.35rem;
  width: 5.5rem;
  height: 2rem;
  border-radius: 1rem;
  background: rgb(255 255 255 / 0.12);
  color: white;
}
.controls button:hover { background: rgb(255 255 255 / 0.2); }
.controls input { width: 6rem; accent-color: var(--chalk); }
