import ./figures { points, tangle }

fn filled(small: [Vector]) -> List<Vector>? {
  enlargement = try Enlargement.to_fill(small)
  small.map(point => enlargement.apply(point))
}

test "a figure grows until it's 900 wide or 440 high, whichever comes first" {
  expect filled(points([(100, 200), (150, 100), (200, 200)]))
    == points([(280, 490), (500, 50), (720, 490)])
  expect filled(points([(100, 100), (103, 130), (170, 100)]))
    == points([(50, 77), (89, 463), (950, 77)])
  expect filled(points([(0, 0), (45, 22)])) == points([(50, 50), (950, 490)])
}

test "a box with no width or no height goes by its other side" {
  expect filled(points([(200, 100), (200, 210)])) == points([(500, 50), (500, 490)])
  expect filled(points([(1000, 540), (999, 540)])) == points([(950, 270), (50, 270)])
}

test "halves are rounded up, on both sides of the middle" {
  // These land on 494.5 and 505.5, and then on 265.5 and 274.5.
  expect filled(points([(10, 10), (11, 50)])) == points([(495, 50), (506, 490)])
  expect filled(points([(10, 10), (110, 11)])) == points([(50, 266), (950, 275)])
}

test "a figure is left alone if it's large enough, a single point or nothing" {
  expect filled(points([(0, 0), (899, 439)])) == points([(50, 50), (950, 490)])
  expect filled(points([(0, 0), each((900, 0), (0, 440), (920, 10), (10, 540), (0, 0))])) is none
  expect filled(points([(300, 300)])) is none
  expect filled([]) is none
}

// README.md's rule for filling, in floats. Dividing last keeps a half exact.
fn plainly_filled(small: [Vector]) -> List<Vector>? {
  (xs, ys) = (small.map(point => point.x).sorted(), small.map(point => point.y).sorted())
  (first, last) = (Vector(try xs.first(), try ys.first()), Vector(try xs.last(), try ys.last()))
  limits = [(900.0, last.x - first.x), (440.0, last.y - first.y)].filter(((_, side)) => side > 0.0)
  (full, side) = try limits.min_by(((to, from)) => to / from)
  if side >= full { return none }
  small.map(point => {
    exact = Vector(500, 270) + (point - (first + last) / 2.0) * full / side
    Vector((exact.x + 0.5).floor(), (exact.y + 0.5).floor())
  })
}

type PointCount = Int where 0 <= it <= 40
type Stride = Int where 0 <= it <= 150

test "any points are enlarged as a plain model says" (seed: u32, size: PointCount, stride: Stride) {
  small = tangle(seed, size, F64(stride))
  expect filled(small) == plainly_filled(small)
}

test "every place along every width is enlarged as the model says" {
  for width in 0..=900 {
    small = List.filled_by(width + 1, x => Vector(F64(x), F64(x % 7)))
    expect filled(small) == plainly_filled(small)
  }
}
