import ./vector { Vector }

// A straight line between two points: one run of the ball, or the spine of a cushion.
pub data Segment { from: Vector, to: Vector }

pub fn Segment.new(from: Vector, to: Vector) -> Segment { Segment { from, to } }

pub fn Segment.length(self) -> F64 { @from.distance_to(@to) }
pub fn Segment.direction(self) -> Vector { (@to - @from).unit() }

pub fn Segment.nearest_to(self, point: Vector) -> Vector {
  span = @to - @from
  length_squared = span.dot(span)
  if length_squared == 0.0 { return @from }
  @from + span * ((point - @from).dot(span) / length_squared).clamp(0.0, 1.0)
}

pub fn Segment.distance_to(self, point: Vector) -> F64 { @nearest_to(point).distance_to(point) }

// The runs that join each point to the next.
pub fn runs_through(points: [Vector]) -> List<Segment> {
  List.filled_by(max(points.size - 1, 0), i => Segment(points[i], points[i + 1]))
}

test "distance is measured to the side of a segment, or else to its nearer end" {
  segment = Segment(Vector(0, 0), Vector(10, 0))
  expect segment.distance_to(Vector(5, 2)) == 2.0
  expect segment.distance_to(Vector(13, 4)) == 5.0
  expect Segment(Vector(1, 1), Vector(1, 1)).distance_to(Vector(1, 4)) == 3.0
}
