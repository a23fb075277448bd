.beads { --size: 1.6rem; display: flex; flex-wrap: wrap; justify-content: center; gap: 4px; margin: 0; padding: 0; list-style: none }
.beads.many { --size: 1.25rem; gap: 2px }

li {
  display: grid;
  place-items: center;
  min-width: var(--size);
  height: var(--size);
  margin: 0;
  border-radius: var(--size);
  color: #17110a;
  font-size: calc(var(--size) * 0.3 + 0.28rem);
  font-weight: 700;
  line-height: 1;
}

.planned { background: var(--good) }
.stray { padding-inline: 0.35rem; background: var(--bad) }
.to-come { box-shadow: inset 0 0 0 1px #ffffff38; color: var(--muted-foreground) }
.more { padding-inline: 0.3rem; color: var(--bad) }
