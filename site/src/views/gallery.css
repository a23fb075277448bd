.gallery { display: grid; grid-template-columns: repeat(auto-fit, minmax(5.5rem, 1fr)); gap: 0.4rem }

button { display: block; height: auto; padding: 0; border-radius: 0.4rem; background: #0d523e }
button:hover { background: #17785a }
svg { display: block; width: 100%; height: auto }
polyline { fill: none; stroke: var(--chalk); stroke-width: 13; stroke-linecap: round; stroke-linejoin: round }
