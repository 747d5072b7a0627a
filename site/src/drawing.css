/* A unit of the drawing gets at least a pixel, so that its numbers can be read. The padding keeps the
   zoom buttons and the hint to scroll off the gears. */
.drawing {
  --room: clamp(20rem, 100svh - 17.5rem, 36rem);
  display: block;
  width: 100%;
  min-width: var(--width);
  height: var(--room);
  min-height: calc(var(--height) + 2rem);
  padding-bottom: 2rem;
  user-select: none;

  /* tan(atan2(a, b)) divides one length by another, which not every browser's calc can. */
  --units-per-pixel: min(1, max(tan(atan2(var(--width), 100cqw)), tan(atan2(var(--height), var(--room) - 2rem))));
}

@media (width < 60rem) {
  .drawing { --room: min(74vw, 25rem); }
}

.fault { fill: none; stroke: #f5301f; stroke-width: 2.2; }
.halo { stroke: white; stroke-width: 4; }
