// The table itself, which never changes. It's a picture of its own, under the one that moves, so
// that the browser doesn't have to work out its grain again for each frame.
import ../rules/cloth

pub const rail = 42.0
pub const outer_width: F64 = cloth.width + 2.0 * rail
pub const outer_height: F64 = cloth.height + 2.0 * rail
pub const view_box = "{-rail} {-rail} {outer_width} {outer_height}"

const rubber = 13.0

pub view Furniture() {
  <svg class="furniture" viewBox={view_box} aria-hidden="true">
    <Materials/>
    <rect
      x={-rail}
      y={-rail}
      width={outer_width}
      height={outer_height}
      rx="30"
      fill="url(#walnut)"
    />
    <rect
      x={-rail}
      y={-rail}
      width={outer_width}
      height={outer_height}
      rx="30"
      filter="url(#grain)"
    />
    <rect
      class="inlay"
      x={4.0 - rail}
      y={4.0 - rail}
      width={outer_width - 8.0}
      height={outer_height - 8.0}
      rx="26"
    />
    <rect
      class="rubber"
      x={-rubber}
      y={-rubber}
      width={cloth.width + 2.0 * rubber}
      height={cloth.height + 2.0 * rubber}
    />
    <rect width={cloth.width} height={cloth.height} fill="url(#lamplight)"/>
    <rect width={cloth.width} height={cloth.height} filter="url(#nap)"/>
    <rect class="rail-shadow" x="2" y="2" width={cloth.width - 4.0} height={cloth.height - 4.0}/>
    for i, pocket in cloth.pockets key i {
      <circle class="pocket" cx={pocket.x} cy={pocket.y} r={cloth.pocket_radius}/>
    }
    <Sights/>
  </svg>
}

// The diamonds along the rails.
view Sights() {
  inset = (rail + rubber) / 2.0

  for eighth in 1..8 if eighth != 4 {
    <Diamond x={cloth.width * F64(eighth) / 8.0} y={-inset}/>
    <Diamond x={cloth.width * F64(eighth) / 8.0} y={cloth.height + inset}/>
  }
  for quarter in 1..4 {
    <Diamond x={-inset} y={cloth.height * F64(quarter) / 4.0}/>
    <Diamond x={cloth.width + inset} y={cloth.height * F64(quarter) / 4.0}/>
  }
}

view Diamond(x: F64, y: F64) {
  <path class="sight" d="M {x} {y - 4.5} l 4.5 4.5 l -4.5 4.5 l -4.5 -4.5 z"/>
}

view Materials() {
  <defs>
    <linearGradient id="walnut" x2="0" y2="1">
      <stop offset="0" stop-color="#6b3d1f"/>
      <stop offset="1" stop-color="#40220f"/>
    </linearGradient>
    <radialGradient id="lamplight" cy="0.45" r="0.72">
      <stop offset="0" stop-color="#17785a"/>
      <stop offset="1" stop-color="#0a4636"/>
    </radialGradient>
    <filter id="grain">
      <feTurbulence type="fractalNoise" baseFrequency="0.008 0.3" numOctaves="2"/>
      <feColorMatrix values="0 0 0 0 0.08  0 0 0 0 0.03  0 0 0 0 0  0 0 0 1.1 -0.35"/>
      <feComposite in2="SourceAlpha" operator="in"/>
    </filter>
    <filter id="nap">
      <feTurbulence type="fractalNoise" baseFrequency="0.8"/>
      <feColorMatrix values="0 0 0 0 0  0 0 0 0 0.06  0 0 0 0 0.04  0 0 0 0.4 -0.08"/>
      <feComposite in2="SourceAlpha" operator="in"/>
    </filter>
  </defs>
}
