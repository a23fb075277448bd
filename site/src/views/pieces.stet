// The things that stand on the cloth.
import ../rules/cloth
import ../rules/cushion { Fit }
import ../rules/segment { Segment }
import ../rules/vector { Vector }

pub view CushionPiece(spine: Segment, fit: Fit) {
  live outline = "M {spine.from.x.to_fixed(1)} {spine.from.y.to_fixed(1)} L {spine.to.x.to_fixed(1)} {spine.to.y.to_fixed(1)}"

  <g class="cushion {fit.name}">
    <path class="shadow" d={@outline} stroke-width={2.0 * cloth.cushion_radius + 1.0}/>
    <path class="body" d={@outline} stroke-width={2.0 * cloth.cushion_radius}/>
    <path class="shine" d={@outline}/>
  </g>
}

pub view BallPiece(at: Vector) {
  <g class="ball" transform="translate({at.x.to_fixed(1)} {at.y.to_fixed(1)})">
    <radialGradient id="ivory" cx="0.35" cy="0.3" r="0.8">
      <stop offset="0.25" stop-color="#ffffff"/>
      <stop offset="1" stop-color="#9fb4b8"/>
    </radialGradient>
    <circle class="ball-shadow" cx="1.5" cy="2.5" r={cloth.ball_radius + 1.0}/>
    <circle class="ivory" r={cloth.ball_radius} fill="url(#ivory)"/>
  </g>
}
