// What a hand has drawn in one stroke.
import ./cloth
import ./vector { Vector }

// This keeps the reduction and the link small. It allows for at least eight lengths of the table.
pub const most_points = 2000
const least_spacing = 4.0

// A stroke that never gets further than this from where it began is a dot.
const dot_radius = 8.0

// The points are on the cloth, and are whole numbers so that a link can hold them exactly.
pub type Scribble { pub readonly points: List<Vector>, pub readonly is_dot: Bool }
  claim @points.size <= most_points

pub fn Scribble.new() -> Scribble { Scribble { points: [], is_dot: true } }

pub fn Scribble.through(points: [Vector]) -> Scribble {
  var scribble = Scribble()
  for point in points { scribble.add(point) }
  scribble
}

pub fn Scribble.add(edit self, at: Vector) {
  // What's been drawn is never changed, and a point is only left out for one of two reasons.
  spec nearest = cloth.keep_inside(Vector(at.x.round(), at.y.round()), 0.0)
  spec is_tremble = old @points.last() is some(last) and last.distance_to(nearest) < 4.0
  claim if old @points.size == 2000 or is_tremble {
    identical(@points, old @points)
  } else {
    identical(@points, old @points + [nearest])
  }

  // Even a point that's left out shows that the stroke is more than a dot.
  spec is_far = old @points.first() is some(first) and first.distance_to(nearest) > 8.0
  claim @is_dot == (old @is_dot and not is_far)

  point = cloth.keep_inside(Vector(at.x.round(), at.y.round()), 0.0)
  if @points.first() is some(first) and first.distance_to(point) > dot_radius { @is_dot = false }
  if @points.size == most_points { return }
  if @points.last() is some(last) and last.distance_to(point) < least_spacing { return }
  @points.push(point)
}

test "a scribble stays on the cloth, and ignores a trembling hand" {
  scribble = Scribble.through([Vector(10.4, 20.6), Vector(11, 22), Vector(-50, 900)])
  expect scribble.points == [Vector(10, 21), Vector(0, 540)]
}

test "the chalk runs out" {
  scribble = Scribble.through(List.filled_by(2500, i => Vector(F64(i % 2) * 100.0, 0)))
  expect scribble.points.size == 2000
}
