.picture { display: block; width: 100%; height: auto }
.field { fill: var(--dye); stroke: var(--wool); stroke-width: 1.2 }
.border { fill: var(--dye-border) }
.light { fill: var(--wool) }
.accent { fill: var(--weld) }
.beam { fill: #8a6240 }
.warp { stroke: light-dark(#cdbf9f, #6d6350); stroke-width: 0.7 }

/* What's still to weave shows faintly, as the cartoon does behind a real warp. */
.unwoven { fill: var(--card); opacity: 0.9 }
