import random
import ./bump { Bump, Twist, shoot }
import ./figures { peak, planned, points, star, tangle }
import ./vector { Vector }

fn outcome_of(figure: [Vector], bump: Bump?) -> Outcome {
  plan = planned(figure)
  Outcome.of(shoot(plan, bump), plan)
}

fn slid(right: F64, down: F64) -> Bump { Bump { cushion: 0, slide: Vector(right, down) } }

expect outcome_of(points(star), none) == :clean
expect outcome_of(points(star), Bump { cushion: 1, twist: 6 }) == :incomplete
expect outcome_of(points(peak), Bump { cushion: 0, twist: 6 }) == :crooked
expect outcome_of(points(peak), slid(10, 0)) == :clean

test "a line that's exactly 8 units off isn't crooked, and one that's any further is" {
  // The ball stops twice as far off as the peak's cushion is slid.
  way = each(1.0, -1.0)
  expect outcome_of(points(peak), slid(0, way * 4.0)) == :clean
  expect outcome_of(points(peak), slid(0, way * 4.001)) == :crooked
}

test "a bounce that's off makes a shot crooked, even if the ball stops in the right place" {
  // The ball glances off the cushion, which is 1.5 lower, and so meets it 15 sooner.
  plan = planned(points([(100, 230), (400, 200), (700, 230)]))
  shot = shoot(plan, slid(0, 1.5))
  expect shot.rest.at.distance_to(Vector(700, 233)) < 0.01
  expect shot.contacts[0].ball.at.distance_to(Vector(385, 201.5)) < 0.01
  expect Outcome.of(shot, plan) == :crooked
}

// How far a bounce, or the place where the ball stops, is at most from where it would be unbumped.
// This goes by a second shot, and not by the route or the path.
fn furthest_off(shot: Shot, unbumped: Shot) -> F64 {
  var furthest = shot.rest.at.distance_to(unbumped.rest.at)
  for i, contact in shot.contacts {
    furthest = max(furthest, contact.ball.at.distance_to(unbumped.contacts[i].ball.at))
  }

  furthest
}

test "a complete shot is crooked just when it's over 8 units from the unbumped one" (seed: u32) {
  var rng = random.new(seed)
  plan = planned(tangle(seed, 6, 120))
  unbumped = shoot(plan, none)
  for cushion in 0..plan.cushions.size {
    for twist in [Twist(0), 1] {
      // Bumps this small land on both sides of the limit.
      shot = shoot(plan, Bump { cushion, twist, slide: Vector(rng.normal(), rng.normal()) * 4.0 })
      match Outcome.of(shot, plan) {
        :clean => expect furthest_off(shot, unbumped) <= 8.0
        :crooked => expect furthest_off(shot, unbumped) > 8.0
        :incomplete => expect judge(shot.contacts, plan.cushions.size) is not :complete
      }
    }
  }
}

test "even after 100 cushions, the route is the unbumped shot but for rounding" {
  plan = planned(points(List.filled_by(102, i => (80 + 8 * i, 420 - 300 * (i % 2) + i % 7))))
  expect plan.cushions.size == 100 and follows(shoot(plan, none), plan.route, within: 1e-7)
}
