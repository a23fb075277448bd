// What a rolling ball touches next, and how it comes away.
import ./cloth
import ./segment { Segment }
import ./vector { Vector }

// `at` is the ball's center, `heading` has a length of one, and `rolled` is how far it has come.
pub data Ball { at: Vector, heading: Vector, rolled: F64 = 0.0 }

// A cushion is known by its place in the planned order, counting from zero.
pub type Obstacle = cushion(Int) | rail | pocket

// `ball` is the ball just as it leaves the obstacle.
pub data Contact { obstacle: Obstacle, ball: Ball }

// A surface that lies `distance` ahead of the ball, and faces along `normal`.
data Hit { distance: F64, normal: Vector }

// Rounding can leave a ball that has just bounced this far to either side of the surface.
const rounding = 1e-9

pub fn Ball.advanced(self, distance: F64) -> Ball {
  Ball { at: @at + @heading * distance, heading: @heading, rolled: @rolled + distance }
}

pub fn next_contact(ball: Ball, cushions: [Segment]) -> Contact {
  // The ball rolls straight on to the nearest thing in its way, and is reflected there.
  spec first = nearest_hit(ball, cushions)
  claim result.obstacle == first.0
  claim identical(result.ball, Ball {
    at: ball.at + ball.heading * first.1.distance,
    heading: ball.heading.reflected(first.1.normal),
    rolled: ball.rolled + first.1.distance,
  })

  // It never rolls backward.
  claim result.ball.rolled.is_nan() or ball.rolled <= result.ball.rolled

  (obstacle, hit) = nearest_hit(ball, cushions)
  arrived = ball.advanced(hit.distance)
  Contact { obstacle, ball: Ball { ..arrived, heading: ball.heading.reflected(hit.normal) } }
}

fn nearest_hit(ball: Ball, cushions: [Segment]) -> (Obstacle, Hit) {
  // No cushion is passed over, whether or not it's the one that the plan has next.
  claim every cushion in cushions {
    if cushion_hit(ball, cushion) is some(hit) { not (hit.distance < result.1.distance) }
  }

  // Nor is a pocket, or a rail.
  claim every pocket in cloth.pockets {
    if circle_hit(ball, pocket, cloth.pocket_radius) is some(hit) {
      not (hit.distance < result.1.distance)
    }
  }

  claim not (rail_hit(ball).distance < result.1.distance)

  // The thing that's named is the one that the ball meets.
  claim if result.0 is :cushion(index) {
    0 <= index < cushions.size and identical(cushion_hit(ball, cushions[index]), some(result.1))
  }

  claim if result.0 is :pocket {
    any pocket in cloth.pockets {
      identical(circle_hit(ball, pocket, cloth.pocket_radius), some(result.1))
    }
  }

  claim if result.0 is :rail { identical(result.1, rail_hit(ball)) }

  // It isn't behind the ball.
  claim not (result.1.distance < 0.0)

  var obstacle = Obstacle.rail, nearest = rail_hit(ball)
  for pocket in cloth.pockets {
    if circle_hit(ball, pocket, cloth.pocket_radius) is some(hit)
        and hit.distance < nearest.distance {
      (obstacle, nearest) = (:pocket, hit)
    }
  }

  for index, cushion in cushions {
    if cushion_hit(ball, cushion) is some(hit) and hit.distance < nearest.distance {
      (obstacle, nearest) = (:cushion(index), hit)
    }
  }

  (obstacle, nearest)
}

fn rail_hit(ball: Ball) -> Hit {
  // Of the two rails that the ball is heading for, it meets the nearer.
  spec to_side = distance_to_rail(ball.at.x, ball.heading.x, cloth.width)
  spec to_top_or_bottom = distance_to_rail(ball.at.y, ball.heading.y, cloth.height)
  claim not (to_side < result.distance or to_top_or_bottom < result.distance)

  across = distance_to_rail(ball.at.x, ball.heading.x, cloth.width)
  down = distance_to_rail(ball.at.y, ball.heading.y, cloth.height)
  if across < down {
    Hit { distance: across, normal: Vector(1, 0) }
  } else {
    Hit { distance: down, normal: Vector(0, 1) }
  }
}

// The two rails stand at zero and at `size` on one axis.
fn distance_to_rail(position: F64, heading: F64, size: F64) -> F64 {
  if heading == 0.0 { return F64.infinity() }
  limit = if heading > 0.0 { size - cloth.ball_radius } else { cloth.ball_radius }
  max((limit - position) / heading, 0.0)
}

fn cushion_hit(ball: Ball, cushion: Segment) -> Hit? {
  // A ball that's already touching bounces at once if it's heading in, and otherwise rolls clear.
  outward = ball.at - cushion.nearest_to(ball.at)
  if outward.length() < cloth.reach + rounding {
    if ball.heading.dot(outward) > -rounding { return none }
    return Hit { distance: 0.0, normal: outward.unit() }
  }

  // The sides shield the round ends, so an end only counts if the ball misses both sides.
  if side_hit(ball, cushion) is some(hit) { return hit }
  nearer(circle_hit(ball, cushion.from, cloth.reach), circle_hit(ball, cushion.to, cloth.reach))
}

fn side_hit(ball: Ball, cushion: Segment) -> Hit? {
  along = cushion.direction()
  offset = along.cross(ball.at - cushion.from)
  normal = along.perpendicular() * offset.sign()
  closing = -ball.heading.dot(normal)
  if closing <= 0.0 or offset.abs() < cloth.reach { return none }

  distance = (offset.abs() - cloth.reach) / closing
  position = (ball.advanced(distance).at - cushion.from).dot(along)
  if 0.0 <= position <= cushion.length() { Hit { distance, normal } } else { none }
}

fn circle_hit(ball: Ball, center: Vector, radius: F64) -> Hit? {
  ahead = ball.heading.dot(center - ball.at)
  aside = ball.heading.cross(center - ball.at)
  if ahead <= 0.0 or aside.abs() >= radius { return none }

  distance = max(ahead - (radius * radius - aside * aside).sqrt(), 0.0)
  Hit { distance, normal: (ball.advanced(distance).at - center).unit() }
}

fn nearer(first: Hit?, second: Hit?) -> Hit? {
  a = first else return second
  b = second else return first
  if b.distance < a.distance { b } else { a }
}
