polyline { fill: none; stroke-linecap: round; stroke-linejoin: round }
.intended { stroke: var(--full); stroke-width: 1.8; stroke-dasharray: 2 7; opacity: 0.8 }
.vacated { stroke: #021a12; stroke-width: 7; opacity: 0.5 }
.wrong-contact { fill: none; stroke: var(--bad); stroke-width: 3 }

.tag circle { fill: #f3e3bf; stroke: #021a12 }
.tag.bumped circle { fill: var(--bad) }
.tag text { fill: #17110a; font-size: 12.5px; font-weight: 700; text-anchor: middle }
