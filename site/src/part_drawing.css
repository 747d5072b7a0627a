.part { --metal: var(--paint); }
.part.faded { --metal: color-mix(in oklab, var(--paint) 22%, var(--stage)); }
.part path { fill: var(--metal); fill-rule: evenodd; stroke-linejoin: round; transition: fill 0.3s; }
.face path { stroke: color-mix(in oklab, var(--metal) 60%, white); stroke-width: 0.35; }
.side path { fill: color-mix(in oklab, var(--metal) 58%, black); }
.backing path { fill: color-mix(in oklab, var(--metal) 62%, var(--stage)); }

.groove { fill: none; stroke: black; stroke-opacity: 0.16; stroke-width: 0.7; }
.hub { fill: color-mix(in oklab, var(--metal) 62%, black); }
.bore { fill: var(--stage); }
.pin { fill: var(--paint); stroke: rgb(0 0 0 / 0.55); stroke-width: 0.7; }
.bolt { fill: black; opacity: 0.28; }
.dab { fill: white; }
.faded .dab, .faded .pin { opacity: 0.25; }

.rod line { stroke: color-mix(in oklab, var(--paint) 78%, black); stroke-width: 6; stroke-linecap: round; }
.rod .shine { stroke: color-mix(in oklab, var(--paint) 60%, white); stroke-width: 1.3; }
