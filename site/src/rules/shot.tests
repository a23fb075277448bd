import random
import ./cloth
import ./segment { runs_through }

// The ball goes east for 200, bounces straight back, and then meets the left rail after 293 more.
fn there_and_back(range: F64) -> Shot {
  roll(Setup {
    cushions: [Segment(Vector(310.5, 180), Vector(310.5, 220))],
    ball: Ball { at: Vector(100, 200), heading: Vector(1, 0) },
    range,
  })
}

test "the ball rolls for its range, and touches nothing that lies beyond it" {
  expect there_and_back(150).contacts == []
  expect there_and_back(150).rest.at == Vector(250, 200)
  expect there_and_back(500).contacts.map(it => it.obstacle) == [:cushion(0), :rail]
  expect there_and_back(500).rest.at == Vector(14, 200)
}

test "the path follows the ball, and goes no further than it has" {
  shot = there_and_back(500)
  expect shot.path(50) == [Vector(100, 200), Vector(150, 200)]
  expect shot.path(260) == [Vector(100, 200), Vector(300, 200), Vector(240, 200)]
  expect shot.path(900) == [Vector(100, 200), Vector(300, 200), Vector(7, 200), Vector(14, 200)]
}

test "a pocket ends the shot" {
  ball = Ball { at: Vector(500, 200), heading: Vector(0, -1) }
  shot = roll(Setup { cushions: [], ball, range: 5000.0 })
  expect shot.is_pocketed() and shot.contacts.size == 1 and shot.rest.at == Vector(500, 14)
  expect not there_and_back(500).is_pocketed()
}

test "a ball that's wedged between two cushions stops" {
  cushions = [
    Segment(Vector(95, 180), Vector(95, 220)),
    Segment(Vector(105, 180), Vector(105, 220)),
  ]
  ball = Ball { at: Vector(100, 200), heading: Vector(1, 0) }
  expect roll(Setup { cushions, ball, range: 500.0 }).rest.at == Vector(100, 200)
}

fn cluttered_table(seed: u32) -> Setup {
  var rng = random.new(seed), cushions = List<Segment>()
  ball = Ball { at: Vector(500, 270), heading: Vector(rng.normal(), rng.normal()).unit() }
  for _ in 0..40 {
    from = Vector(rng.float() * cloth.width, rng.float() * cloth.height)
    cushion = Segment(from, from + Vector(rng.normal(), rng.normal()) * 25.0)
    if cushion.distance_to(ball.at) > cloth.reach { cushions.push(cushion) }
  }

  Setup { cushions, ball, range: 2000.0 }
}

// This walks along the path in small steps, and uses none of the code that finds contacts.
test "the ball never passes through a cushion or a rail" (seed: u32) {
  setup = cluttered_table(seed)
  for run in runs_through(roll(setup).path(setup.range)) {
    for step in 0..=run.length().to_int_clamped() by 3 {
      at = run.from + run.direction() * F64(step)
      expect setup.cushions.all(cushion => cushion.distance_to(at) > 10.499)
      expect 6.999 < at.x < 993.001 and 6.999 < at.y < 533.001
    }
  }
}

test "the ball turns only where it touches something, and then as light does" (seed: u32) {
  setup = cluttered_table(seed)
  var before = setup.ball
  for contact in roll(setup).contacts {
    after = contact.ball
    expect (before.at + before.heading * (after.rolled - before.rolled)).distance_to(after.at)
      < 1e-6
    if contact.obstacle is :cushion(index) {
      outward = after.at - setup.cushions[index].nearest_to(after.at)
      expect outward.length().is_near(10.5, 1e-6)
      expect outward.dot(after.heading).is_near(-outward.dot(before.heading), 1e-6)
      expect outward.cross(after.heading).is_near(outward.cross(before.heading), 1e-6)
    }

    before = after
  }
}

type Distance = Int where 0 <= it <= 2100

test "at any moment, the path is as long as the way that the ball has come" (
  seed: u32,
  rolled: Distance,
) {
  shot = roll(cluttered_table(seed))
  length = runs_through(shot.path(F64(rolled))).sum(run => run.length())
  expect length.is_near(min(F64(rolled), shot.rest.rolled), 1e-6)
  expect shot.is_pocketed() or shot.rest.rolled.is_near(2000.0, 1e-6)
}
