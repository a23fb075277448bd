import ./cushion { Fit }
import ./figures { planned, points, star, tangle }

type CornerCount = Int where 2 <= it <= 30
type Stride = Int where 20 <= it <= 400

fn fits(figure: [Vector]) -> List<Fit> { planned(figure).cushions.map(cushion => cushion.fit()) }

// The ball really turns at each point of the route, and stops at the last.
fn expect_traced(plan: Plan) {
  path = roll(plan.setup).path(plan.setup.range)
  expect path.size == plan.route.size
  for i, point in path { expect point.distance_to(plan.route[i]) < 1e-4 }
}

test "a star gets four full cushions, and keeps its corners" {
  plan = planned(points(star))
  expect fits(points(star)) == [:full, :full, :full, :full]
  expect plan.corners.all(corner => corner.fate() == :kept)
  expect_traced(plan)
}

test "a straight line needs no cushions, and a dot has no plan" {
  expect fits(points([(100, 100), (400, 100)])) == []
  expect Plan.of(Strokes.one(points([(100, 100)]))) is none
  expect Plan.of(Strokes()) is none
}

test "a cushion slides away from a run that passes one of its ends" {
  // The first cushion stands upright at x = 310.5, and the last run passes 25 below its middle.
  cushion = planned(points([(100, 190), (300, 200), (100, 210), (40, 225), (500, 225)])).cushions[0]
  expect cushion.fit() == :shifted
  expect (cushion.back, cushion.forward) == (12, 28)
}

test "a cushion is shortened between two runs" {
  figure =
    points([(500, 175), (40, 175), (100, 190), (300, 200), (100, 210), (40, 225), (500, 225)])
  cushion = planned(figure).cushions[2]
  expect cushion.fit() == :shortened
  expect (cushion.back, cushion.forward) == (12, 12)
}

test "the ball traces the route of any tangle" (seed: u32, size: CornerCount, stride: Stride) {
  expect_traced(planned(tangle(seed, size, F64(stride))))
}

test "cushions stay on the cloth, and off each other" (
  seed: u32,
  size: CornerCount,
  stride: Stride,
) {
  spines = planned(tangle(seed, size, F64(stride))).setup.cushions
  for i, spine in spines {
    for end in [spine.from, spine.to] { expect 3.5 <= end.x <= 996.5 and 3.5 <= end.y <= 536.5 }
    expect spines[..i].all(other => not spine.is_within(7, other))
  }
}

test "the largest scribble is traced, with as many cushions as there are" {
  plan = planned(tangle(1, 2000, 150))
  expect plan.cushions.size == 100
  expect_traced(plan)
}

test "a figure that's drawn three times over is traced" {
  expect_traced(planned(points(star[..] + star + star)))
}

// On a coarse grid, corners coincide and runs lie exactly along each other.
test "a figure on a grid is traced" (first: (u8, u8), rest: List<(u8, u8)>) {
  cells = [first] + rest[..min(rest.size, 20)] + [(u8(1), u8(1))]
  expect_traced(planned(cells.map(((x, y)) => Vector(F64(x % 5), F64(y % 4)) * 50.0)))
}

test "a shot that makes every contact but misses a corner doesn't follow its route" {
  plan = planned(points(star))
  expect follows(roll(plan.setup), points(star))

  soft = roll(Setup { ..plan.setup, range: plan.setup.range - 0.02 })
  expect judge(soft.contacts, 4) == :complete and not follows(soft, points(star))
  expect not follows(roll(plan.setup), points(star)[..5])
}
