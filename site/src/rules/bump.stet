// One cushion that's been knocked out of place. A bump is kept apart from the plan, so that
// restoring the cushion is just forgetting the bump.
import ./cloth
import ./cushion { Cushion }
import ./plan { Plan }
import ./segment { Segment }
import ./shot { Setup, Shot, roll }
import ./vector { Vector }
import ./verdict { is_as_planned }

pub const most_twist = 20
pub const furthest_slide = 60.0

// A bumped cushion's spine stays this far from the waiting ball. Every planned one is further.
const ball_room: F64 = cloth.reach + 0.25

// This is in degrees, clockwise.
pub type Twist = Int where -most_twist <= it <= most_twist

pub data Bump { cushion: Int, twist: Twist = 0, slide: Vector = Vector {} }

// The cushion stays near its place, and off the ball that's waiting at `ball`. Its anchor stops at
// the rails, though an end may overhang one.
pub fn Bump.applied_to(self, cushion: Cushion, ball: Vector) -> Cushion {
  claim result.back == cushion.back and result.forward == cushion.forward

  angle = F64(@twist).to_radians()
  moved = Cushion {
    ..cushion,
    anchor: cloth.keep_inside(cushion.anchor + limited(@slide), cloth.cushion_radius),
    along: cushion.along * angle.cos() + cushion.along.perpendicular() * angle.sin(),
  }

  Cushion { ..moved, anchor: moved.anchor + way_off(ball, moved.spine()) }
}

// The shortest move that takes a spine off the ball, which is none at all if it's already clear.
fn way_off(ball: Vector, spine: Segment) -> Vector {
  gap = spine.nearest_to(ball) - ball

  // If the spine goes right through the ball's center, the gap's direction is only rounding.
  away = if gap.length() < 1e-6 { spine.direction().perpendicular() } else { gap.unit() }
  away * max(ball_room - gap.length(), 0.0)
}

fn limited(slide: Vector) -> Vector { slide.unit() * min(slide.length(), furthest_slide) }

pub fn Bump.pushed(self, push: Vector) -> Bump { Bump { ..self, slide: limited(@slide + push) } }

// The same bump, with only as much slide as the rails and the ball have really allowed it.
pub fn Bump.settled(self, plan: Plan) -> Bump {
  planned = plan.cushions[@cushion]
  Bump { ..self, slide: @applied_to(planned, plan.setup.ball.at).anchor - planned.anchor }
}

// The table as it stands.
fn set_up(plan: Plan, bump: Bump?) -> Setup {
  // The ball is struck just as it was, and every other cushion stays where it was.
  claim identical(result, Setup { ..plan.setup, cushions: result.cushions })
  claim result.cushions.size == plan.setup.cushions.size
  claim every i in 0..result.cushions.size {
    bump?.cushion == i or identical(result.cushions[i], plan.setup.cushions[i])
  }

  // The bumped one is where the bump puts it.
  claim if bump is some(knock) {
    0 <= knock.cushion < plan.cushions.size
      and identical(
        result.cushions[knock.cushion],
        knock.applied_to(plan.cushions[knock.cushion], plan.setup.ball.at).spine(),
      )
  }

  var setup = plan.setup
  if bump is some(knock) {
    cushion = plan.cushions[knock.cushion]
    setup.cushions[knock.cushion] = knock.applied_to(cushion, plan.setup.ball.at).spine()
  }

  setup
}

pub fn shoot(plan: Plan, bump: Bump?) -> Shot {
  // The ball is rolled on the table as it stands, bump and all.
  claim identical(result, roll(set_up(plan, bump)))

  // Once the cushion is restored, the replay is the very same shot, and so it's complete.
  claim if bump is none {
    identical(result, roll(plan.setup)) and is_as_planned(result.contacts, plan.cushions.size)
  }

  roll(set_up(plan, bump))
}

// The cushion that's nearest to a point, if any is within `distance` of it.
pub fn cushion_near(spines: [Segment], point: Vector, distance: F64) -> Int? {
  nearest = try List.filled_by(spines.size, i => i).min_by(i => spines[i].distance_to(point))
  if spines[nearest].distance_to(point) <= distance { nearest } else { none }
}
