rect { fill: var(--pink); stroke: #1c0a24; stroke-width: 2; }

/* This comes to 14 pixels at bedtime on the smallest phone. */
text { fill: #1c0a24; font: 700 40px Arial, Helvetica, sans-serif; text-anchor: middle; }

.tag rect { fill: #ffc4e6; }
.hoop { fill: none; stroke: var(--pink); stroke-width: 6; }
.keyhole { stroke: #1c0a24; stroke-width: 7; stroke-linecap: round; }
