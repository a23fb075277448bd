.chalk { fill: none; stroke-linecap: round; stroke-linejoin: round }
.haze { stroke: var(--chalk); stroke-width: 13; opacity: 0.07 }
.loose { stroke-width: 8; opacity: 0.7 }
.core { stroke: var(--chalk); stroke-width: 4.6; opacity: 0.93 }
.worn { stroke-width: 4.6; opacity: 0.6 }
.dust { stroke: var(--chalk); stroke-width: 1.3; stroke-linecap: round }
.gaps { stroke: #136349; stroke-width: 1.3; stroke-linecap: round }

.spot circle { stroke: none }
.spot .haze, .spot .core { fill: var(--chalk) }

.track { fill: none; stroke: var(--chalk); stroke-width: 2.4; stroke-linecap: round; stroke-dasharray: 0 8; opacity: 0.45 }
