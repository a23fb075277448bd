// Lines and spots of chalk, and the track of a ball that has none.
import random
import ../rules/vector { Vector }
import ./coordinates { listed, rounded }

// The side of a tile of specks, which repeats all along a line.
const tile = 64
const specks: Text = scatter_specks()

fn scatter_specks() -> Text {
  var rng = random.new(8), path = ""
  for _ in 0..620 {
    speck = Vector(rng.float(), rng.float()) * F64(tile)
    path.add("M{rounded(speck)}h.1")
  }

  path
}

// Draw this once, in the picture that has the chalk.
pub view ChalkDust() {
  <defs>
    <pattern id="dust" width={tile} height={tile} patternUnits="userSpaceOnUse">
      <path class="dust" d={specks}/>
    </pattern>
    <pattern
      id="gaps"
      width={tile}
      height={tile}
      patternUnits="userSpaceOnUse"
      patternTransform="rotate(37)"
    >
      <path class="gaps" d={specks}/>
    </pattern>
  </defs>
}

pub view Chalk(points: List<Vector>) {
  live line = listed(points)

  <g class="chalk">
    <polyline class="haze" points={@line}/>
    <polyline class="loose" points={@line} stroke="url(#dust)"/>
    <polyline class="core" points={@line}/>
    <polyline class="worn" points={@line} stroke="url(#gaps)"/>
  </g>
}

// Its loose dust is wider than the ball, so a spot shows even when the ball rests on it.
pub view Spot(at: Vector) {
  <g class="spot" transform="translate({rounded(at)})">
    <circle class="haze" r="13"/>
    <circle class="loose" r="10.5" fill="url(#dust)"/>
    <circle class="core" r="6"/>
    <circle class="worn" r="6" fill="url(#gaps)"/>
  </g>
}

pub view Track(points: List<Vector>) {
  <polyline class="track" points={listed(points)}/>
}
