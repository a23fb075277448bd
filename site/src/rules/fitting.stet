// Makes each cushion as long as the rest of the route allows.
import ./cloth
import ./cushion { Cushion, blocks, full_length, overlap }
import ./segment { Segment, runs_through }
import ./vector { Vector }

const growth = 2

// One cushion for each point of the route but its ends. They all start as stubs and grow in turns,
// so that neighbors share the room between them. If one arm is stopped, the other grows further,
// and so a cushion is shifted where it can be and shortened where it must be.
pub fn fit_cushions(route: [Vector]) -> List<Cushion> {
  require route.size >= 2
  claim result.size == route.size - 2

  runs = runs_through(route)
  var cushions =
    List.filled_by(route.size - 2, i => Cushion.stub(route[i], route[i + 1], route[i + 2]))
  for _ in 0..full_length / growth {
    for i in 0..cushions.size {
      try_size(edit cushions, i, Cushion { ..cushions[i], back: cushions[i].back + growth }, runs)
      try_size(
        edit cushions,
        i,
        Cushion { ..cushions[i], forward: cushions[i].forward + growth },
        runs,
      )
    }
  }

  cushions
}

fn try_size(edit cushions: List<Cushion>, index: Int, take longer: Cushion, runs: [Segment]) {
  spine = longer.spine()
  if longer.length() > full_length or not has_room(spine.from) or not has_room(spine.to) { return }

  // A cushion's own two runs end at its face, so it's never in their way.
  for i, run in runs {
    if i != index and i != index + 1 and blocks(spine, run) { return }
  }

  for i, other in cushions {
    if i != index and overlap(spine, other.spine()) { return }
  }

  cushions[index] = longer
}

// Whether a cushion's end can stand here, inside the rails and clear of the pockets.
fn has_room(end: Vector) -> Bool {
  radius = cloth.cushion_radius
  radius <= end.x <= cloth.width - radius
    and radius <= end.y <= cloth.height - radius
    and cloth.pockets.all(pocket => pocket.distance_to(end) >= cloth.pocket_radius + radius)
}
