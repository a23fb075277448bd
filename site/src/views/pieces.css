.cushion { --rubber: var(--full); stroke-linecap: round }
.cushion.shifted { --rubber: var(--shifted) }
.cushion.shortened { --rubber: var(--shortened) }
.cushion.bumped { --rubber: #ff5468 }
.shadow { stroke: #021a12; opacity: 0.5; translate: 1px 2.5px }
.body { stroke: var(--rubber) }
.shine { stroke: white; stroke-width: 1.6; opacity: 0.4; translate: -0.6px -1.2px }

.ball-shadow { fill: #021a12; opacity: 0.55 }
.ivory { stroke: #06281d; stroke-width: 0.6 }
.ball.pocketed { opacity: 0; transition: opacity 0.4s }

.cushion { transform-box: fill-box; transform-origin: center; animation: set-out 0.3s backwards }
@keyframes set-out { from { opacity: 0; scale: 1.8 } }

.cushion.hit .body { animation: struck 0.45s }
@keyframes struck { from { stroke: white; stroke-width: 13 } }

.cue-shadow { fill: #021a12; opacity: 0.35 }
.shaft { fill: #e6c690 }
.butt { fill: #2a150b }
.ferrule { fill: #f7f3e8 }
.tip { fill: #4f9be0 }

/* The tip meets the ball after 1.5 seconds, which is when playback.stet lets it roll. */
.cue { opacity: 0; animation: strike 2s }

@keyframes strike {
  0% { opacity: 0; translate: -24px }
  20% { opacity: 1; translate: -14px }
  66% { translate: -70px; animation-timing-function: ease-in }
  75% { opacity: 1; translate: -7px }
  100% { opacity: 0; translate: 14px }
}
