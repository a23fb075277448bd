import ./figures { broken_up, tangle }
import ./shot { roll }
import ./trail { Trail }
import ./vector { Vector }

// How many lines and spots the ball really leaves, with nothing bumped.
fn lines_and_spots(layout: Layout) -> (Int, Int) {
  plan = layout.plan else panic("there's no plan")
  shot = roll(plan.setup)
  trail = Trail.of(shot, plan.jobs, shot.rest.rolled)
  (trail.chalk().size, trail.spots.size)
}

type CornerCount = Int where 4 <= it <= 24
type Stride = Int where 10 <= it <= 400

test "a figure that fills the table has no fewer lines, and no fewer lines and spots in all" (
  seed: u32,
  size: CornerCount,
  stride: Stride,
) {
  // Corners on a grid are often in line or in one place, which no enlarging helps.
  on_grid = tangle(seed, size, F64(stride))
    .map(at => { Vector((at.x / 80.0).round(), (at.y / 80.0).round()) * 40.0 })

  small = Layout.of(Drawing.through(broken_up(on_grid, seed)))
  large = small.filled() else return
  (before, after) = (lines_and_spots(small), lines_and_spots(large))
  expect after.0 >= before.0 and after.0 + after.1 >= before.0 + before.1
}
