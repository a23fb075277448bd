.furniture { display: block; width: 100%; will-change: transform }
.inlay { fill: none; stroke: #d9a86c; stroke-opacity: 0.3 }
.rubber { fill: #0d5540; stroke: #1b0e05; stroke-width: 2 }
.rail-shadow { fill: none; stroke: #021a12; stroke-width: 5; opacity: 0.6; filter: blur(2px) }
.pocket { fill: #050504; stroke: #a9813d; stroke-width: 3 }
.sight { fill: #f0e4c8 }
