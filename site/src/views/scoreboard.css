.call { display: grid; gap: 0.2rem; align-content: start; min-height: 4.9rem }
.call h2 { font-size: 1.6rem }
.good h2 { color: var(--good) }
.bad h2 { color: var(--bad) }

.beads { --size: 1.6rem; display: flex; flex-wrap: wrap; gap: 3px; margin: 0; padding: 0; list-style: none }
.beads.many { --size: 1.15rem; gap: 2px }

li {
  display: grid;
  place-items: center;
  min-width: var(--size);
  height: var(--size);
  margin: 0;
  border-radius: var(--size);
  color: #17110a;
  font-size: calc(var(--size) * 0.3 + 0.28rem);
  font-weight: 700;
  line-height: 1;
}

.planned { background: var(--good) }
.stray { padding-inline: 0.35rem; background: var(--bad) }
.to-come { box-shadow: inset 0 0 0 1px #ffffff38; color: var(--muted-foreground) }
.more { padding-inline: 0.3rem; color: var(--bad) }
