import random
import ./figures { planned, points, star, tangle }
import ./segment { runs_through }
import ./verdict { Verdict, judge }

// The ball goes 200 east, and comes 100 straight back off an upright cushion.
fn there_and_back() -> Plan { planned(points([(100, 200), (300, 200), (200, 200)])) }

fn verdict_of(plan: Plan, bump: Bump) -> Verdict {
  judge(shoot(plan, bump).contacts, plan.cushions.size)
}

test "twisting a cushion turns the ball by twice as much" {
  rest = shoot(there_and_back(), Bump { cushion: 0, twist: 15 }).rest
  expect rest.heading.distance_to(Vector(-(0.75.sqrt()), -0.5)) < 1e-9
}

test "a cushion that's slid out of the way is missed" {
  expect verdict_of(there_and_back(), Bump { cushion: 0, slide: Vector(0, 40) })
    == :stopped_short(0)
}

test "a bump that still leaves every contact in order doesn't spoil the shot" {
  expect verdict_of(there_and_back(), Bump { cushion: 0, slide: Vector(0, 10) }) == :complete
}

test "a bump sends a star astray, from that cushion on" {
  expect verdict_of(planned(points(star)), Bump { cushion: 1, twist: 6 }) is :strayed(2, _)
}

test "a cushion slides only so far, and never off the cloth" {
  far = set_up(there_and_back(), Bump { cushion: 0, slide: Vector(500, 0) })
  expect far.cushions[0].from.x == 370.5

  near_rail = planned(points([(500, 200), (40, 200), (300, 200)]))
  expect set_up(near_rail, Bump { cushion: 0, slide: Vector(-60, 0) }).cushions[0].from.x == 3.5
}

type Offset = Int where -80 <= it <= 80

test "however a cushion is bumped, the ball stays on the table" (
  which: u8,
  twist: Twist,
  x: Offset,
  y: Offset,
) {
  plan =
    planned(points([(40, 40), (70, 60), (30, 90), (500, 30), (960, 510), (930, 470), (45, 45)]))
  shot = shoot(plan, Bump { cushion: which % 5, twist, slide: Vector(F64(x), F64(y)) })
  for at in shot.path(plan.setup.range) { expect 6.999 < at.x < 993.001 and 6.999 < at.y < 533.001 }
}

test "the nearest cushion is picked, and only if it's close" {
  spines = [Segment(Vector(0, 0), Vector(40, 0)), Segment(Vector(0, 20), Vector(40, 20))]
  expect cushion_near(spines, Vector(20, 12), 15) == 1
  expect cushion_near(spines, Vector(20, 40), 15) is none
  expect cushion_near([], Vector(20, 12), 15) is none
}

test "a bumped cushion turns by its twist and slides by its slide, for up to 60 units" (
  which: u8,
  twist: Twist,
  x: Offset,
  y: Offset,
) {
  plan = planned(points([(300, 400), (450, 120), (600, 400), (230, 200), (670, 200), (300, 400)]))
  index = Int(which % 4)
  slide = Vector(F64(x), F64(y))
  before = plan.setup.cushions[index]
  after = shoot(plan, Bump { cushion: index, twist, slide }).cushions[index]

  (was, now) = (before.direction(), after.direction())
  expect was.cross(now).atan2(was.dot(now)).to_degrees().is_near(F64(twist), 1e-6)
  expect after.length().is_near(40.0, 1e-6)

  moved = (after.from + after.to - before.from - before.to) / 2.0
  expect moved.distance_to(slide * (60.0 / max(slide.length(), 60.0))) < 1e-6
}

test "a cushion that's pushed at the ball stays off it" {
  // The last cushion is upright at x = 310.5, and the ball starts 24.5 to the right of that.
  plan = planned(points([(335, 200), (600, 200), (600, 400), (100, 250), (300, 200), (100, 150)]))
  shot = shoot(plan, Bump { cushion: 3, slide: Vector(23, 0) })
  expect shot.cushions[3].distance_to(shot.start.at) > 10.5
  expect shot.cushions[3].from.x.is_near(324.25, 1e-9)
}

// In a tight figure, a bump can reach the ball, the other cushions, and often a rail or a pocket.
test "wherever a cushion is bumped, the ball is never inside one" (seed: u32, twist: Twist) {
  var rng = random.new(seed)
  plan = planned(tangle(seed, 8, 40))
  for index, cushion in plan.cushions {
    at_ball = plan.route[0] - cushion.anchor
    for slide in [Vector {}, at_ball, at_ball + Vector(rng.normal(), rng.normal()) * 20.0] {
      shot = shoot(plan, Bump { cushion: index, twist, slide })
      for run in runs_through(shot.path(shot.rest.rolled)) {
        expect shot.cushions.all(spine => not spine.is_within(10.499, run))
      }
    }
  }
}

test "a bump of nothing moves nothing, however near the ball a cushion was planned" (seed: u32) {
  // In the first figure, the first run is as short as one can be, and its turn nearly as slight.
  for figure in [points([(100, 100), (110, 100), (310, 118)]), tangle(seed, 8, 20)] {
    plan = planned(figure)
    for index in 0..plan.cushions.size {
      expect shoot(plan, Bump { cushion: index }).cushions == plan.setup.cushions
    }
  }
}
