.pool-table {
  position: relative;
  border-radius: 2.8% / 4.8%;
  box-shadow: 0 1.5rem 3rem -0.5rem #000c;
}

.play {
  position: absolute;
  inset: 0;
  width: 100%;
  overflow: visible;  /* The cue reaches past the rails. */
  cursor: crosshair;
  touch-action: none;
  user-select: none;
}

/* hand.stet works out what's under the pointer, so a piece that goes can't take a gesture with it. */
.play :global(*) { pointer-events: none }

.play.can-grab { cursor: grab }

.workings { transition: opacity 0.4s }
.workings.put-away { opacity: 0 }

polyline { fill: none; stroke-linecap: round; stroke-linejoin: round }
.sketch { stroke: var(--sketch); stroke-width: 4 }
.scribble { stroke: var(--sketch); stroke-width: 2; opacity: 0.3 }

.invitation {
  fill: var(--chalk);
  font: italic 54px var(--font-heading);
  opacity: 0.4;
  text-anchor: middle;
}
