.cushion { --rubber: var(--full); stroke-linecap: round }
.cushion.shifted, .cushion.shortened { --rubber: var(--adjusted) }
.shadow { stroke: #021a12; opacity: 0.5; translate: 1px 2.5px }
.body { stroke: var(--rubber) }
.shine { stroke: white; stroke-width: 1.6; opacity: 0.4; translate: -0.6px -1.2px }

.ball-shadow { fill: #021a12; opacity: 0.55 }
.ivory { stroke: #06281d; stroke-width: 0.6 }
