/* Labels keep their size on the screen, until they'd be so large that they hid the gears. But a tooth
   count is 8 units high, and never shrinks to 11 px. */
.label { scale: max(min(var(--label-size), 1.15), 1.4 * var(--units-per-pixel)); }
@media (width < 44rem) {
  /* A unit is at least a pixel here, so a tooth count is over 11 px. */
  .label { scale: clamp(1.4, var(--label-size) * 2, 1.55); }
}

text { font-size: 8px; font-weight: 700; text-anchor: middle; dominant-baseline: central; }

.teeth rect { fill: var(--stage); opacity: 0.88; }
.teeth text { fill: white; }

.route rect { fill: none; }
.route text { fill: var(--chalk); }
.engaged rect { fill: white; }
.engaged text { fill: var(--stage); }

.anchor line, .anchor path { stroke: var(--chalk); stroke-width: 1; fill: none; }
.anchor circle, .anchor text, .note { fill: var(--chalk); }
.anchor text, .note { font-size: 7.5px; font-weight: 500; }

.leader { stroke: var(--paint); stroke-width: 0.9; }
.badge { fill: var(--paint); stroke: var(--stage); stroke-width: 1.5; }
.letter { fill: var(--stage); font-size: 10px; }

.turn.anticlockwise { scale: -1 1; }
.arc { fill: none; stroke: white; stroke-width: 1.8; stroke-linecap: round; }
.head { fill: white; }

.asked { fill: none; stroke: white; stroke-width: 1.4; }
@media (prefers-reduced-motion: no-preference) {
  .asked { animation: beckon 1.2s ease-in-out infinite alternate; }
}
@keyframes beckon { to { scale: 0.86; opacity: 0.5; } }
