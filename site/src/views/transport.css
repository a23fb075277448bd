.transport { display: flex; align-items: center; gap: 0.6rem }
input { flex: 1; min-width: 4rem; margin-inline: 0.4rem }
