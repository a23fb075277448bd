import random
import ./figures { pocket_centers, points, tangle }
import ./routing { place_corners }
import ./strokes { Strokes }

type CornerCount = Int where 3 <= it <= 20
type Stride = Int where 20 <= it <= 400

fn route_for(figure: [Vector]) -> List<Vector> {
  place_corners(Strokes.one(figure)).filter_map(place => place)
}

// Whether a cushion could stand in place of the one at `index`, with its ends on the cloth and
// 1.5 to spare from the ball's other runs and from the other cushions.
fn could_stand(cushion: Cushion, index: Int, cushions: [Cushion], route: [Vector]) -> Bool {
  spine = cushion.spine()
  for end in [spine.from, spine.to] {
    if not (3.5 <= end.x <= 996.5 and 3.5 <= end.y <= 536.5) { return false }
    if pocket_centers.any(pocket => pocket.distance_to(end) < 25.5) { return false }
  }

  for i, run in runs_through(route) {
    if i != index and i != index + 1 and spine.is_within(12, run) { return false }
  }

  every i, other in cushions { i == index or not spine.is_within(8.5, other.spine()) }
}

test "a cushion slides away from a pocket that its end would stand in" {
  // This one slopes up toward the top pocket, and with an arm of 12 it would end 23.8 from it.
  cushion = fit_cushions(points([(490, 230), (490, 30), (690, 30)]))[0]
  expect (cushion.back, cushion.forward) == (10, 30)
}

test "no cushion stands in a pocket, however near them the corners are drawn" (seed: u32) {
  var rng = random.new(seed)
  figure = List.filled_by(10, _ => {
    pocket_centers[rng.below(6)] + Vector(rng.normal(), rng.normal()) * 25.0
  })

  route = route_for(figure)
  cushions = fit_cushions(route)
  for i, cushion in cushions {
    expect could_stand(cushion, i, cushions, route)

    // An arm grows by 2 at a time, so between two ends that were clear it can dip in by 0.02.
    expect pocket_centers.all(pocket => cushion.spine().distance_to(pocket) > 25.48)
  }
}

test "every cushion has room, and an arm is only short if something is in its way" (
  seed: u32,
  size: CornerCount,
  stride: Stride,
) {
  route = route_for(tangle(seed, size, F64(stride)))
  cushions = fit_cushions(route)
  for i, cushion in cushions {
    expect could_stand(cushion, i, cushions, route)
    if cushion.back < 20 or cushion.length() < 40 {
      expect not could_stand(Cushion { ..cushion, back: cushion.back + 2 }, i, cushions, route)
    }

    if cushion.forward < 20 or cushion.length() < 40 {
      expect not could_stand(
        Cushion { ..cushion, forward: cushion.forward + 2 },
        i,
        cushions,
        route,
      )
    }
  }
}
