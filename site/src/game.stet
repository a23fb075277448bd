// The figure that's on the table, and all that follows from it.
import ./rules/plan { Plan }
import ./rules/reduction { reduce }
import ./rules/scribble { Scribble }
import ./rules/shot { Shot, roll }
import ./rules/vector { Vector }

// `figure` is the scribble's two ends, and the corners between them.
pub data Drawing { scribble: Scribble = Scribble(), figure: List<Vector> = [] }

pub var drawing = Drawing {}

pub live plan: Plan? = Plan.of(@drawing.figure)
pub live shot: Shot? = @plan.map(it => roll(it.setup))

pub fn draw(scribble: Scribble) {
  @drawing = Drawing { scribble, figure: reduce(scribble.points) }
}
