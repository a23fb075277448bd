import ./vector { Vector }

// A straight line between two points: one run of the ball, or the spine of a cushion.
pub data Segment { from: Vector, to: Vector }

pub fn Segment.new(from: Vector, to: Vector) -> Segment { Segment { from, to } }

pub fn Segment.length(self) -> F64 { @from.distance_to(@to) }
pub fn Segment.direction(self) -> Vector { (@to - @from).unit() }

pub fn Segment.nearest_to(self, point: Vector) -> Vector {
  span = @to - @from
  length_squared = span.dot(span)
  if length_squared == 0.0 { return @from }
  @from + span * ((point - @from).dot(span) / length_squared).clamp(0.0, 1.0)
}

pub fn Segment.distance_to(self, point: Vector) -> F64 { @nearest_to(point).distance_to(point) }

// Whether the two come closer than `gap` anywhere along their lengths.
pub fn Segment.is_within(self, gap: F64, other: Segment) -> Bool {
  // The planner asks this millions of times, and most pairs are far apart on one axis.
  if are_apart(@from.x, @to.x, other.from.x, other.to.x, gap) { return false }
  if are_apart(@from.y, @to.y, other.from.y, other.to.y, gap) { return false }

  (@divides(other) and other.divides(self))
    or min(@distance_to(other.from), @distance_to(other.to)) < gap
    or min(other.distance_to(@from), other.distance_to(@to)) < gap
}

fn are_apart(a_from: F64, a_to: F64, b_from: F64, b_to: F64, gap: F64) -> Bool {
  min(a_from, a_to) - max(b_from, b_to) >= gap or min(b_from, b_to) - max(a_from, a_to) >= gap
}

// Whether the other's ends are on opposite sides of this one's line.
fn Segment.divides(self, other: Segment) -> Bool {
  span = @to - @from
  span.cross(other.from - @from) * span.cross(other.to - @from) < 0.0
}

// The runs that join each point to the next.
pub fn runs_through(points: [Vector]) -> List<Segment> {
  claim result.size == max(points.size - 1, 0)
  claim every i, run in result {
    identical(run, Segment { from: points[i], to: points[i + 1] })
  }

  List.filled_by(max(points.size - 1, 0), i => Segment(points[i], points[i + 1]))
}

test "distance is measured to the side of a segment, or else to its nearer end" {
  segment = Segment(Vector(0, 0), Vector(10, 0))
  expect segment.distance_to(Vector(5, 2)) == 2.0
  expect segment.distance_to(Vector(13, 4)) == 5.0
  expect Segment(Vector(1, 1), Vector(1, 1)).distance_to(Vector(1, 4)) == 3.0
}

test "two segments are close if they cross, or if an end of one is near the other" {
  level = Segment(Vector(0, 0), Vector(100, 0))
  expect level.is_within(1, Segment(Vector(50, -40), Vector(50, 40)))
  expect level.is_within(6, Segment(Vector(50, 5), Vector(50, 40)))
  expect not level.is_within(5, Segment(Vector(50, 5), Vector(50, 40)))
  expect not level.is_within(5, Segment(Vector(90, 40), Vector(140, -10)))
}
