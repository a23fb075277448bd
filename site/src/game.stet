// The figure that's on the table, and all that follows from it.
import ./playback
import ./rules/plan { Plan }
import ./rules/reduction { reduce }
import ./rules/scribble { Scribble }
import ./rules/shot { Shot, roll }
import ./rules/vector { Vector }

// `figure` is the scribble's two ends, and the corners between them.
pub data Drawing { scribble: Scribble = Scribble(), figure: List<Vector> = [] }

pub var drawing = Drawing {}

pub live plan: Plan? = Plan.of(@drawing.figure)
pub live shot: Shot? = @plan.map(it => roll(it.setup))

// How far the ball has come on the screen, and how many contacts it has made on the way.
pub live rolled = (@shot?.rest.rolled else 0.0) * playback.share_rolled
pub live contacts_made = @shot?.contacts_by(@rolled).size else 0

pub fn replay() {
  if @shot is some(shot) { playback.play(shot.rest.rolled) }
}

pub fn draw(scribble: Scribble) {
  @drawing = Drawing { scribble, figure: reduce(scribble.points) }
  replay()
}
