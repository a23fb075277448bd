// A drawing, together with the plan for its figure. Planning is slow, so it's done once for each.
import ./drawing { Drawing }
import ./plan { Plan }

pub type Layout { pub readonly drawing: Drawing, pub readonly plan: Plan? }
  claim identical(@plan, Plan.of(@drawing.figure))

pub fn Layout.of(take drawing: Drawing) -> Layout {
  plan = Plan.of(drawing.figure)
  Layout { drawing, plan }
}

// The layout as it would be if it filled the table. This is none if the drawing can't be enlarged,
// or if the chalk would lose a line or a dot.
pub fn Layout.filled(self) -> Layout? {
  claim if result is some(large) { identical(some(large.drawing), @drawing.enlarged()) }

  // Every line of chalk is still a line, and every spot is still at least a spot.
  claim if result is some(large) { keeps_marks(self, large) }

  // It's refused for no other reason.
  claim if result is none and @drawing.enlarged() is some(enlarged) {
    not keeps_marks(self, Layout.of(enlarged))
  }

  large = Layout.of(try @drawing.enlarged())
  loses_a_mark = any stroke in 0..@drawing.figure.count() {
    large.corners_left(stroke) < min(@corners_left(stroke), 2)
  }

  if loses_a_mark { none } else { large }
}

spec fn keeps_marks(small: Layout, large: Layout) -> Bool {
  every stroke in 0..small.drawing.figure.count() {
    (if small.corners_left(stroke) >= 2 { large.corners_left(stroke) >= 2 })
      and (if small.corners_left(stroke) == 1 { large.corners_left(stroke) >= 1 })
  }
}

// With nothing bumped, two or more corners of a stroke make a line, and one makes a spot.
fn Layout.corners_left(self, stroke: Int) -> Int {
  plan = @plan else return 0
  plan.corners.count(corner => corner.stroke == stroke and corner.placed is not none)
}
