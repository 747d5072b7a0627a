.stage {
  grid-area: stage;
  position: relative;
  display: grid;
  align-content: center;
  background:
    linear-gradient(rgb(255 255 255 / 0.03) 1px, transparent 1px) center / 28px 28px,
    linear-gradient(90deg, rgb(255 255 255 / 0.03) 1px, transparent 1px) center / 28px 28px,
    var(--stage);
}
