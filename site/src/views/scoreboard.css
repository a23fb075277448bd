.call { display: grid; gap: 0.2rem; align-content: start; min-height: 4.9rem }
.call h2 { font-size: 1.6rem }
.good h2 { color: var(--good) }
.mixed h2 { color: var(--mixed) }
.bad h2 { color: var(--bad) }
