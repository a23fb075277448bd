.chalk { fill: none; stroke-linecap: round; stroke-linejoin: round }
.haze { stroke: var(--chalk); stroke-width: 13; opacity: 0.07 }
.loose { stroke-width: 8; opacity: 0.7 }
.core { stroke: var(--chalk); stroke-width: 4.6; opacity: 0.93 }
.worn { stroke-width: 4.6; opacity: 0.6 }
.dust { stroke: var(--chalk); stroke-width: 1.3; stroke-linecap: round }
.gaps { stroke: #136349; stroke-width: 1.3; stroke-linecap: round }
