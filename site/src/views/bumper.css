.controls { display: flex; align-items: center; gap: 0.6rem }
select, input { flex: 1; min-width: 0 }
.caption { min-width: 5.2rem; font-variant-numeric: tabular-nums; text-align: end }
