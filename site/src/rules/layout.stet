// A drawing, together with the plan for its figure. Planning is slow, so it's done once for each.
import ./drawing { Drawing }
import ./plan { Plan }

pub type Layout { pub readonly drawing: Drawing, pub readonly plan: Plan? }
  claim identical(@plan, Plan.of(@drawing.figure))

pub fn Layout.of(take drawing: Drawing) -> Layout {
  plan = Plan.of(drawing.figure)
  Layout { drawing, plan }
}

// The layout as it would be if it filled the table. This is none if the drawing can't be enlarged,
// or if the chalk would lose a line or a dot.
pub fn Layout.filled(self) -> Layout? {
  claim if result is some(large) { identical(some(large.drawing), @drawing.enlarged()) }

  // Every line of chalk is still a line, and every spot is still at least a spot.
  claim if result is some(large) { keeps_lines_and_spots(self, large) }

  // It's refused for no other reason.
  claim if result is none and @drawing.enlarged() is some(enlarged) {
    not keeps_lines_and_spots(self, Layout.of(enlarged))
  }

  large = Layout.of(try @drawing.enlarged())
  loses_a_line_or_spot = any stroke in 0..@drawing.figure.count() {
    large.corners_left(stroke) < min(@corners_left(stroke), 2)
  }

  if loses_a_line_or_spot { none } else { large }
}

spec fn keeps_lines_and_spots(small: Layout, large: Layout) -> Bool {
  every stroke in 0..small.drawing.figure.count() {
    (if small.corners_left(stroke) >= 2 { large.corners_left(stroke) >= 2 })
      and (if small.corners_left(stroke) == 1 { large.corners_left(stroke) >= 1 })
  }
}

// With nothing bumped, two or more corners of a stroke make a line, and one makes a spot.
fn Layout.corners_left(self, stroke: Int) -> Int {
  plan = @plan else return 0
  plan.corners.count(corner => corner.stroke == stroke and corner.placed is not none)
}
