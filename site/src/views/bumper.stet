// The controls for bumping a cushion without pointing at it, and for restoring it.
import icons { Icon }
import ../game
import ../rules/bump { Bump, furthest_slide, most_twist }
import ../rules/vector { Vector }

pub view Bumper(cushion_count: Int) {
  <section class="of-figure">
    <h2>"Spoil it"</h2>
    if game.keeps_drawing {
      <p>"While Keep drawing is on, only this panel can bump a cushion."</p>
    } else {
      <p>"Tap a cushion to knock it askew, or drag it and watch the line go wrong."</p>
    }
    <div class="controls">
      <select
        aria-label="Bumped cushion"
        value={game.bump?.cushion else -1}
        on.change={if value < 0 { game.restore() } else { game.knock(value) }}
      >
        <option value="-1">"None bumped"</option>
        for index in 0..cushion_count { <option value={index}>"Cushion {index + 1}"</option> }
      </select>
      <button disabled={game.bump is none} on.click={game.restore()}>
        <Icon name={icons.rotate_ccw}/>
        "Restore"
      </button>
    </div>
    if game.bump is some(bump) {
      <div class="controls">
        <input
          type="range"
          aria-label="Twist"
          min={-most_twist}
          max={most_twist}
          value={bump.twist}
          on.input={game.adjust(Bump { ..bump, twist: value })}
        />
        <span class="caption">"Twist {bump.twist}°"</span>
      </div>
      <Slide
        label="Slide right"
        distance={bump.slide.x}
        on.move={game.adjust(Bump { ..bump, slide: Vector(value, bump.slide.y) })}
      />
      <Slide
        label="Slide down"
        distance={bump.slide.y}
        on.move={game.adjust(Bump { ..bump, slide: Vector(bump.slide.x, value) })}
      />
    }
  </section>
}

view Slide(label: Str, distance: F64, on.move: F64) {
  <label class="controls">
    <input
      type="range"
      min={-furthest_slide}
      max={furthest_slide}
      value={distance.round()}
      on.input={on.move(value)}
    />
    <span class="caption">{label}</span>
  </label>
}
