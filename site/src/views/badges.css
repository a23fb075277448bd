.job { stroke: #021a12; stroke-width: 1.2; stroke-linejoin: round }
.wipes { fill: #101412; stroke: #b9c4bf; stroke-width: 1.6 }
.chalks { fill: #4f9be0 }
.dabs { fill: #c8f05a }

/* On a phone, a badge would otherwise be four pixels across. */
@media (max-width: 36rem) {
  .on-cloth .job { scale: 1.6 }
}

.legend { display: flex; flex-wrap: wrap; justify-content: center; gap: 0.25rem 1rem; margin: 0; padding: 0; list-style: none }
.legend li { display: flex; align-items: center; gap: 0.2rem; margin: 0; color: var(--muted-foreground) }
.legend svg { width: 2rem }
