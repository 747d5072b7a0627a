.drawing { display: block; width: 100%; height: clamp(20rem, 100svh - 17.5rem, 36rem); user-select: none; }

@media (width < 60rem) {
  /* The padding keeps the zoom buttons off the gears. */
  .drawing { height: min(74vw, 25rem); padding-bottom: 2rem; }
}

/* On a phone a unit of the drawing gets at least a pixel, so that its numbers can be read. */
@media (width < 44rem) {
  .drawing { min-width: var(--width); min-height: calc(var(--height) + 2rem); }
}

.part { --metal: var(--paint); }
.part.faded { --metal: color-mix(in oklab, var(--paint) 22%, var(--stage)); }
.part path { fill: var(--metal); fill-rule: evenodd; stroke-linejoin: round; transition: fill 0.3s; }
.face path { stroke: color-mix(in oklab, var(--metal) 60%, white); stroke-width: 0.35; }
.side path { fill: color-mix(in oklab, var(--metal) 58%, black); }
.backing path { fill: color-mix(in oklab, var(--metal) 62%, var(--stage)); }

.groove { fill: none; stroke: black; stroke-opacity: 0.16; stroke-width: 0.7; }
.hub { fill: color-mix(in oklab, var(--metal) 62%, black); }
.pin { fill: var(--paint); stroke: rgb(0 0 0 / 0.55); stroke-width: 0.7; }
.bolt { fill: black; opacity: 0.28; }
.dab { fill: white; }
.faded .dab, .faded .pin { opacity: 0.25; }

.rod line { stroke: color-mix(in oklab, var(--paint) 78%, black); stroke-width: 6; stroke-linecap: round; }
.rod .shine { stroke: color-mix(in oklab, var(--paint) 60%, white); stroke-width: 1.3; }

.fault { fill: none; stroke: #f5301f; stroke-width: 2.2; }
.halo { stroke: white; stroke-width: 4; }
