import random
import ./figures { points, reduce, star }
import ./segment { runs_through }

// Follows the runs between some corners in steps of five, wobbling by up to two each way.
fn shaky(corners: [Vector], seed: u32) -> List<Vector> {
  var rng = random.new(seed), line = List<Vector>()
  for run in runs_through(corners) {
    for step in 0..=run.length().to_int_clamped() by 5 {
      wobble = Vector(rng.float() - 0.5, rng.float() - 0.5) * 4.0
      line.push(run.from + run.direction() * F64(step) + wobble)
    }
  }

  line
}

expect reduce([]) == []
expect reduce([Vector(5, 5)]) == [Vector(5, 5)]
expect reduce([Vector(0, 0), Vector(50, 8), Vector(100, 0)]).size == 2
expect reduce([Vector(0, 0), Vector(50, 9), Vector(100, 0)]).size == 3

test "a line that doubles back keeps its turning point" {
  expect reduce([Vector(0, 0), Vector(100, 0), Vector(200, 0), Vector(150, 0), Vector(50, 0)])
    == [Vector(0, 0), Vector(200, 0), Vector(50, 0)]
}

// The claims would let one run stand for all of these, since every point is close to it.
test "a line that's gone over several times keeps each of its turns" (seed: u32) {
  to_and_fro = [100, 700, 200, 600, 300, 800].map(x => Vector(F64(x), 100))
  corners = reduce(shaky(to_and_fro, seed))
  expect corners.size == 6
  for i, corner in corners { expect corner.distance_to(to_and_fro[i]) < 15.0 }
}

test "a shaky star comes out as five runs" {
  drawn = points(star)
  for seed in 0..50 {
    corners = reduce(shaky(drawn, u32(seed)))
    expect corners.size == 6
    for i, corner in corners { expect corner.distance_to(drawn[i]) < 10.0 }
  }
}

test "every point of a scribble is close to a run" (corners: List<(u8, u8)>, seed: u32) {
  scribble = shaky(corners.map(((x, y)) => Vector(F64(x), F64(y))), seed)
  if scribble.size < 2 { return }
  runs = runs_through(reduce(scribble))
  for point in scribble { expect runs.any(run => run.distance_to(point) <= 8.000001) }
}

test "no corner is left that one straight run could do without" (
  corners: List<(u8, u8)>,
  seed: u32,
) {
  scribble = shaky(corners.map(((x, y)) => Vector(F64(x), F64(y))), seed)
  indexes = corner_indexes(scribble)
  for i in 2..indexes.size {
    shortcut = Segment(scribble[indexes[i - 2]], scribble[indexes[i]])
    expect scribble[indexes[i - 2]..indexes[i]].any(point => shortcut.distance_to(point) > 8.0)
  }
}
