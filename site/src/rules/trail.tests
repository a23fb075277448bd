import random
import ./bump { Bump, Twist, shoot }
import ./figures { broken_up, plan_of, planned, points, strokes_of, tangle }
import ./plan { Plan }
import ./segment { runs_through }

type CornerCount = Int where 2 <= it <= 24
type Stride = Int where 5 <= it <= 300

fn finished(plan: Plan, bump: Bump?) -> Trail {
  shot = shoot(plan, bump)
  Trail.of(shot, plan.jobs, shot.rest.rolled)
}

fn are_near(found: [Vector], expected: [Vector]) -> Bool {
  found.size == expected.size and every i, point in found { point.distance_to(expected[i]) < 0.01 }
}

test "a dot at either end is a spot, but the last isn't there until the ball stops" {
  plan = plan_of(strokes_of([[Vector(100, 100)], [Vector(400, 100)]]))
  shot = shoot(plan, none)
  expect Trail.of(shot, plan.jobs, 0).spots == [Vector(100, 100)]
  expect Trail.of(shot, plan.jobs, 299.9).spots == [Vector(100, 100)]
  trail = finished(plan, none)
  expect trail.spots == trail.path and trail.chalk() == [] and trail.track() == [trail.path]
}

test "after a bump, the last dot is wherever the ball stops, unless that's in a pocket" {
  plan = plan_of(strokes_of([points([(500, 400), (500, 100)]), [Vector(500, 300)]]))
  short = finished(plan, Bump { cushion: 0, slide: Vector(0, 20) })
  expect are_near(short.spots, [Vector(500, 340)])

  missed = finished(plan, Bump { cushion: 0, slide: Vector(45, 0) })
  expect missed.spots == [] and missed.track() == [] and missed.path.last() == Vector(500, 14)
}

test "a dab takes the chalk off a ball that missed its wipe, and the spot is at the bounce" {
  jobs = Jobs { starts_on_dot: false, cushions: [:dabs], ends_on_dot: false }
  plan = planned(points([(100, 200), (300, 200), (200, 200)]))
  trail = Trail.of(shoot(plan, none), jobs, 300)
  expect trail.is_chalked == [true, false] and trail.spots == [Vector(300, 200)]
}

// A small stride makes a knot, from which ends and whole strokes are dropped.
test "with nothing bumped, each stroke is a line or a spot through the corners that it has left" (
  seed: u32,
  size: CornerCount,
  stride: Stride,
) {
  figure = broken_up(tangle(seed, size, F64(stride)), seed)
  plan = plan_of(figure)
  left = List.filled_by(figure.count(), stroke => {
    plan.corners.filter(corner => corner.stroke == stroke).filter_map(corner => corner.placed)
  })

  trail = finished(plan, none)
  (chalk, lines) = (trail.chalk(), left.filter(corners => corners.size > 1))
  expect chalk.size == lines.size
  for i, line in chalk { expect are_near(line, lines[i]) }
  expect are_near(trail.spots, left.filter(corners => corners.size == 1).map(dot => dot[0]))
}

// A slow model, which looks back from a run for the latest cushion that had a job.
fn has_chalk(run: Int, shot: Shot, plan: Plan) -> Bool {
  strokes = plan.corners.filter(corner => corner.placed is not none).map(corner => corner.stroke)
  for contact in reverse shot.contacts[..run] {
    :cushion(index) = contact.obstacle else continue
    if strokes.find_last_where(stroke => stroke == strokes[index + 1]) == index + 1 { return false }
    if strokes.find(strokes[index + 1]) == index + 1 { return true }
  }

  strokes.count(stroke => stroke == strokes[0]) > 1
}

test "after any bump and at any moment, each run is chalk or track by the cushions that were hit" (
  seed: u32,
  twist: Twist,
) {
  var rng = random.new(seed)
  plan = plan_of(broken_up(tangle(seed, 12, 80), seed))
  for cushion in 0..plan.cushions.size {
    shot = shoot(plan, Bump { cushion, twist, slide: Vector(rng.normal(), rng.normal()) * 10.0 })
    rolled = shot.rest.rolled * min(rng.float() * 2.0, 1.0)
    (trail, runs) = (Trail.of(shot, plan.jobs, rolled), runs_through(shot.path(rolled)))
    order = List.filled_by(runs.size, i => i)
    expect trail.chalk().flat_map(line => runs_through(line))
      == order.filter(i => has_chalk(i, shot, plan)).map(i => runs[i])
    expect trail.track().flat_map(line => runs_through(line))
      == order.filter(i => not has_chalk(i, shot, plan)).map(i => runs[i])
  }
}
