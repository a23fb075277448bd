// The sizes of the table and of what stands on it. The cloth's top left corner is the origin.
import ./vector { Vector }

pub const width = 1000.0
pub const height = 540.0

pub const ball_radius = 7.0

// A cushion is a bar with round ends: all that's within this distance of its spine.
pub const cushion_radius = 3.5

// The ball touches a cushion when its center is this far from the spine.
pub const reach: F64 = ball_radius + cushion_radius

// The ball drops once its center is this close to a pocket's.
pub const pocket_radius = 22.0

pub const pockets: List<Vector> = [
  Vector(0, 0),
  Vector(width / 2.0, -8),
  Vector(width, 0),
  Vector(0, height),
  Vector(width / 2.0, height + 8.0),
  Vector(width, height),
]

// A ball that stays inside the rails can still drop into every pocket.
claim every pocket in pockets {
  keep_inside(pocket, ball_radius).distance_to(pocket) < pocket_radius
}

// The nearest point that's at least `margin` from every rail.
pub fn keep_inside(point: Vector, margin: F64) -> Vector {
  Vector(point.x.clamp(margin, width - margin), point.y.clamp(margin, height - margin))
}
