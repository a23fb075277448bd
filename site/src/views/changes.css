.marks { filter: drop-shadow(0 0 1px #021a12) }
.moved { fill: none; stroke: var(--sketch); stroke-width: 2 }
.dropped { stroke: var(--bad); stroke-width: 2.6; stroke-linecap: round }

.shifted, .shortened { stroke-width: 7; stroke-linecap: round }
.shifted { stroke: var(--shifted) }
.shortened { stroke: var(--shortened) }

.key { display: grid; gap: 0.25rem; margin: 0; padding: 0; list-style: none }
.key li { display: flex; align-items: center; gap: 0.6rem; margin: 0 }
.key svg { width: 2rem }
.none { color: var(--muted-foreground) }
.none svg { opacity: 0.4 }
