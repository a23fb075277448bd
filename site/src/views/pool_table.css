.pool-table {
  position: relative;
  border-radius: 2.8% / 4.8%;
  box-shadow: 0 1.5rem 3rem -0.5rem #000c;
}

.play {
  position: absolute;
  inset: 0;
  width: 100%;
  cursor: crosshair;
  touch-action: none;
  user-select: none;
}

.play.can-grab { cursor: grab }

.workings { transition: opacity 0.4s }
.workings.put-away { opacity: 0 }

polyline { fill: none; stroke-linecap: round; stroke-linejoin: round }
.sketch { stroke: var(--sketch); stroke-width: 4 }
.scribble { stroke: var(--sketch); stroke-width: 2; opacity: 0.3 }

.invitation {
  fill: var(--chalk);
  font: italic 54px var(--font-heading);
  opacity: 0.4;
  text-anchor: middle;
}
