// The claims about cushions, clashes and the reduction all lean on these two measures, so here
// they're compared with slow ones that only use the distance between two points.

type Place = (u8, u8)

fn segment_of(from: Place, to: Place) -> Segment {
  Segment(Vector(F64(from.0), F64(from.1)), Vector(F64(to.0), F64(to.1)))
}

// The least value of something that only falls and then rises along a segment, found by thirds.
fn least_along(segment: Segment, measure: fn(Vector) -> F64) -> F64 {
  var low = segment.from, high = segment.to
  for _ in 0..50 {
    third = (high - low) / 3.0
    if measure(low + third) < measure(high - third) {
      high = high - third
    } else {
      low = low + third
    }
  }

  measure(low)
}

test "a point's distance is to the nearest point of the segment" (
  from: Place,
  to: Place,
  place: Place,
) {
  segment = segment_of(from, to)
  point = Vector(F64(place.0), F64(place.1))
  expect segment.distance_to(point).is_near(least_along(segment, at => at.distance_to(point)), 1e-4)
}

test "two segments are within any gap that's wider than theirs, and no narrower one" (
  a: (Place, Place),
  b: (Place, Place),
) {
  (first, second) = (segment_of(a.0, a.1), segment_of(b.0, b.1))
  gap = least_along(first, at => least_along(second, other => at.distance_to(other)))
  expect first.is_within(gap + 0.001, second)
  if gap > 0.002 { expect not first.is_within(gap - 0.001, second) }
}
