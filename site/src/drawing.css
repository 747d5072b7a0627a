/* A unit of the drawing gets at least a pixel, so that its numbers can be read. The padding keeps the
   zoom buttons and the hint to scroll off the gears. */
.drawing {
  --room: clamp(20rem, 100svh - 17.5rem, 36rem);
  display: block;
  width: 100%;
  min-width: var(--width);
  height: var(--room);
  min-height: calc(var(--height) + 2rem);
  padding-bottom: 2rem;
  user-select: none;

  /* tan(atan2(a, b)) divides one length by another, which not every browser's calc can. */
  --units-per-pixel: min(1, max(tan(atan2(var(--width), 100cqw)), tan(atan2(var(--height), var(--room) - 2rem))));
}

@media (width < 60rem) {
  .drawing { --room: min(74vw, 25rem); }
}

.part { --metal: var(--paint); }
.part.faded { --metal: color-mix(in oklab, var(--paint) 22%, var(--stage)); }
.part path { fill: var(--metal); fill-rule: evenodd; stroke-linejoin: round; transition: fill 0.3s; }
.face path { stroke: color-mix(in oklab, var(--metal) 60%, white); stroke-width: 0.35; }
.side path { fill: color-mix(in oklab, var(--metal) 58%, black); }
.backing path { fill: color-mix(in oklab, var(--metal) 62%, var(--stage)); }

.groove { fill: none; stroke: black; stroke-opacity: 0.16; stroke-width: 0.7; }
.hub { fill: color-mix(in oklab, var(--metal) 62%, black); }
.bore { fill: var(--stage); }
.pin { fill: var(--paint); stroke: rgb(0 0 0 / 0.55); stroke-width: 0.7; }
.bolt { fill: black; opacity: 0.28; }
.dab { fill: white; }
.faded .dab, .faded .pin { opacity: 0.25; }

.rod line { stroke: color-mix(in oklab, var(--paint) 78%, black); stroke-width: 6; stroke-linecap: round; }
.rod .shine { stroke: color-mix(in oklab, var(--paint) 60%, white); stroke-width: 1.3; }

.fault { fill: none; stroke: #f5301f; stroke-width: 2.2; }
.halo { stroke: white; stroke-width: 4; }
