// The things that stand on the cloth.
import ../rules/cloth
import ../rules/collision { Ball }
import ../rules/cushion { Fit }
import ../rules/jobs { Job }
import ../rules/segment { Segment }
import ../rules/vector { Vector }
import ./badges { Badge }
import ./coordinates { rounded }

// `turn` says when it's set out, from zero for the first cushion to one for the last.
pub view CushionPiece(
  spine: Segment,
  fit: Fit,
  job: Job,
  turn: F64,
  is_bumped: Bool,
  is_hit: Bool,
) {
  live outline = "M {rounded(spine.from)} L {rounded(spine.to)}"

  <g
    class="cushion {fit.name}"
    class.bumped={is_bumped}
    class.hit={is_hit}
    style.animation-delay="{turn * 0.7}s"
  >
    <path class="shadow" d={@outline} stroke-width={2.0 * cloth.cushion_radius + 1.0}/>
    <path class="body" d={@outline} stroke-width={2.0 * cloth.cushion_radius}/>
    <path class="shine" d={@outline}/>
    if job != :plain { <Badge job={job} spine={spine}/> }
  </g>
}

pub view BallPiece(at: Vector, is_pocketed: Bool) {
  <g class="ball" class.pocketed={is_pocketed} transform="translate({rounded(at)})">
    <radialGradient id="ivory" cx="0.35" cy="0.3" r="0.8">
      <stop offset="0.25" stop-color="#ffffff"/>
      <stop offset="1" stop-color="#9fb4b8"/>
    </radialGradient>
    <circle class="ball-shadow" cx="1.5" cy="2.5" r={cloth.ball_radius + 1.0}/>
    <circle class="ivory" r={cloth.ball_radius} fill="url(#ivory)"/>
  </g>
}

// It's drawn pointing right, with its tip at the ball's center, and then turned to the ball's
// heading. It leaves out the first `head_start` milliseconds of its swing.
pub view Cue(ball: Ball, head_start: F64) {
  <g transform="translate({ball.at.x} {ball.at.y}) rotate({ball.heading.y.atan2(ball.heading.x).to_degrees()})">
    <g class="cue" style.animation-delay="{-head_start}ms">
      <path class="cue-shadow" d="M 0 3 L -400 12 v 12 L 0 7 z"/>
      <path class="shaft" d="M 0 -2.4 L -400 -6.5 v 13 L 0 2.4 z"/>
      <path class="butt" d="M -250 -5 L -400 -6.6 v 13.2 L -250 5 z"/>
      <path class="ferrule" d="M -2 -2.5 h -10 v 5 h 10 z M -246 -5 h -4 v 10 h 4 z"/>
      <path class="tip" d="M -3 -2.5 h 2 q 2 2.5 0 5 h -2 z"/>
    </g>
  </g>
}
