// Makes each cushion as long as the rest of the route allows.
import ./cloth
import ./cushion { Cushion, blocks, full_length, overlap }
import ./segment { Segment, runs_through }
import ./vector { Vector }

const growth = 2

// One cushion for each point of the route but its ends. They all start as stubs and grow in turns,
// so that neighbors share the room between them. If one arm is stopped, the other grows further,
// and so a cushion is shifted where it can be and shortened where it must be.
pub fn fit_cushions(route: [Vector]) -> List<Cushion> {
  require route.size >= 2
  claim result.size == route.size - 2

  // Each cushion is its corner's stub with longer arms, and is no more than 40 long.
  claim every i, cushion in result {
    is_grown_from(Cushion.stub(route[i], route[i + 1], route[i + 2]), cushion)
  }

  // A stub's room is for routing to find. One that has grown is in nothing's way.
  claim are_clear(result, runs_through(route))
  claim are_apart(result)

  runs = runs_through(route)
  var cushions =
    List.filled_by(route.size - 2, i => Cushion.stub(route[i], route[i + 1], route[i + 2]))
  for _ in 0..full_length / growth {
    for i in 0..cushions.size {
      try_size(edit cushions, i, Cushion { ..cushions[i], back: cushions[i].back + growth }, runs)
      try_size(
        edit cushions,
        i,
        Cushion { ..cushions[i], forward: cushions[i].forward + growth },
        runs,
      )
    }
  }

  cushions
}

spec fn is_stub(cushion: Cushion) -> Bool { cushion.back == 4 and cushion.forward == 4 }

spec fn is_grown_from(stub: Cushion, cushion: Cushion) -> Bool {
  identical(cushion, Cushion { ..stub, back: cushion.back, forward: cushion.forward })
    and cushion.back >= 4
    and cushion.forward >= 4
    and cushion.back + cushion.forward <= 40
}

spec fn are_clear(cushions: [Cushion], runs: [Segment]) -> Bool {
  every index, cushion in cushions { is_stub(cushion) or is_clear(cushion.spine(), index, runs) }
}

// Its ends are on the cloth, and it's out of the ball's reach from every run but its own two.
spec fn is_clear(spine: Segment, index: Int, runs: [Segment]) -> Bool {
  opaque

  is_on_cloth(spine.from) and is_on_cloth(spine.to) and every i, run in runs {
    i == index or i == index + 1 or not spine.is_within(12.0, run)
  }
}

// All of a cushion's round end is inside the rails, and none of it is over a pocket.
spec fn is_on_cloth(end: Vector) -> Bool {
  3.5 <= end.x <= 996.5
    and 3.5 <= end.y <= 536.5
    and every pocket in cloth.pockets { pocket.distance_to(end) >= 25.5 }
}

// The gap between two cushions is measured from whichever of them grew last.
spec fn are_apart(cushions: [Cushion]) -> Bool {
  every i, one in cushions {
    every j, other in cushions {
      i == j or (is_stub(one) and is_stub(other)) or keeps_off(one, other) or keeps_off(other, one)
    }
  }
}

spec fn keeps_off(one: Cushion, other: Cushion) -> Bool {
  opaque

  not one.spine().is_within(8.5, other.spine())
}

fn try_size(edit cushions: List<Cushion>, index: Int, take longer: Cushion, runs: [Segment]) {
  claim if are_clear(old cushions, runs) { are_clear(cushions, runs) }
  claim if are_apart(old cushions) { are_apart(cushions) }

  spine = longer.spine()
  if longer.length() > full_length or not has_room(spine.from) or not has_room(spine.to) { return }

  // A cushion's own two runs end at its face, so it's never in their way.
  for i, run in runs {
    invariant every done in 0..i {
      done == index or done == index + 1 or not spine.is_within(12.0, runs[done])
    }

    if i != index and i != index + 1 and blocks(spine, run) { return }
  }

  for i, other in cushions {
    invariant every done in 0..i { done == index or keeps_off(longer, cushions[done]) }

    if i != index and overlap(spine, other.spine()) { return }
  }

  prove is_clear(spine, index, runs)
  cushions[index] = longer
}

// Whether a cushion's end can stand here, inside the rails and clear of the pockets.
fn has_room(end: Vector) -> Bool {
  claim result == is_on_cloth(end)

  radius = cloth.cushion_radius
  radius <= end.x <= cloth.width - radius
    and radius <= end.y <= cloth.height - radius
    and cloth.pockets.all(pocket => pocket.distance_to(end) >= cloth.pocket_radius + radius)
}
