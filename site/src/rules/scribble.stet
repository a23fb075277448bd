// What a hand has drawn. The ball can't lift off the cloth, so strokes join into one line.
import ./cloth
import ./vector { Vector }

// This keeps the reduction and the link small. It allows for at least eight lengths of the table.
pub const most_points = 2000
const least_spacing = 4.0

// The points are on the cloth, and are whole numbers so that a link can hold them exactly.
pub type Scribble { pub readonly points: List<Vector> }
  claim @points.size <= most_points

pub fn Scribble.new() -> Scribble { Scribble { points: [] } }

pub fn Scribble.through(points: [Vector]) -> Scribble {
  var scribble = Scribble()
  for point in points { scribble.add(point) }
  scribble
}

pub fn Scribble.is_out_of_chalk(self) -> Bool { @points.size == most_points }

pub fn Scribble.add(edit self, at: Vector) {
  // What's been drawn is never changed, and a point is only left out for one of two reasons.
  spec nearest = cloth.keep_inside(Vector(at.x.round(), at.y.round()), 0.0)
  spec is_tremble = old @points.last() is some(last) and last.distance_to(nearest) < 4.0
  claim if old @points.size == 2000 or is_tremble {
    identical(@points, old @points)
  } else {
    identical(@points, old @points + [nearest])
  }

  point = cloth.keep_inside(Vector(at.x.round(), at.y.round()), 0.0)
  if @is_out_of_chalk() { return }
  if @points.last() is some(last) and last.distance_to(point) < least_spacing { return }
  @points.push(point)
}

test "a scribble stays on the cloth, and ignores a trembling hand" {
  scribble = Scribble.through([Vector(10.4, 20.6), Vector(11, 22), Vector(-50, 900)])
  expect scribble.points == [Vector(10, 21), Vector(0, 540)]
}

test "the chalk runs out" {
  scribble = Scribble.through(List.filled_by(2500, i => Vector(F64(i % 2) * 100.0, 0)))
  expect scribble.points.size == 2000 and scribble.is_out_of_chalk()
}
