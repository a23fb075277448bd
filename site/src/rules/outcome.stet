// How a shot is called. The judge goes by its contacts alone, and this also looks at its line.
import ./plan { Plan, follows }
import ./shot { Shot, roll }
import ./verdict { is_as_planned, judge }

// This is 8 units. A slider can bend a line by exactly that, and rounding mustn't tip it over.
const most_bend = 8.000_001

// A clean shot and a crooked one are both complete.
pub type Outcome = clean | crooked | incomplete

// A plan's route is where the ball bounces and stops when nothing is bumped.
pub fn Outcome.of(shot: Shot, plan: Plan) -> Outcome {
  claim (result is :incomplete) == not is_as_planned(shot.contacts, plan.cushions.size)

  // A complete shot is clean just when its path follows the route, point for point.
  spec line = shot.path(shot.rest.rolled)
  claim if result is not :incomplete {
    (result is :clean)
      == (line.size == plan.route.size
        and every i in 0..line.size { line[i].distance_to(plan.route[i]) <= 8.000_001 })
  }

  // Nobody is cheered for a ball that bounced wide of a corner, or stopped wide of the end.
  claim if result is :clean {
    shot.ball_at(shot.rest.rolled).at.distance_to(plan.route[plan.route.size - 1]) <= 8.000_001
      and every i, contact in shot.contacts {
        contact.ball.at.distance_to(plan.route[i + 1]) <= 8.000_001
      }
  }

  // Nor is a bump blamed when there's none.
  claim if identical(shot, roll(plan.setup)) { result is :clean }

  if judge(shot.contacts, plan.cushions.size) is not :complete { return :incomplete }
  if follows(shot, plan.route, within: most_bend) { :clean } else { :crooked }
}
