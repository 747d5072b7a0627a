/* Nothing else on the drawing has a white outline, so a collar stands out. */
.collar { fill: var(--paint); stroke: white; stroke-width: 1.5; }
.collar.faded { opacity: 0.55; }
.dog { fill: var(--stage); stroke: none; }
.lit { fill: white; opacity: 0.13; }
