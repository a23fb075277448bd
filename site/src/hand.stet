// What the pointer is doing on the table.
import ./game
import ./playback
import ./rules/scribble { Scribble }
import ./rules/vector { Vector }

// A press becomes a stroke once it has moved this far, so a stray tap never wipes the table.
const least_stroke = 24.0

// `pointer` tells this finger from any other that's on the screen.
data Gesture { pointer: Int, start: Vector, scribble: Scribble, is_stroke: Bool = false }

var gesture: Gesture? = none

// The scribble that's being drawn just now.
pub live sketch: Scribble? = if @gesture is some(held) and held.is_stroke {
  held.scribble
} else {
  none
}

pub fn press(pointer: Int, at: Vector) {
  if @gesture is some(held) and held.pointer != pointer { return }
  @gesture = Gesture { pointer, start: at, scribble: Scribble.through([at]) }
}

pub fn move(pointer: Int, at: Vector) {
  if edit @gesture is some(held) and held.pointer == pointer {
    held.scribble.add(at)
    if held.start.distance_to(at) >= least_stroke { held.is_stroke = true }
  }

  if @sketch is not none { playback.finish() }
}

pub fn release(pointer: Int) {
  if @gesture?.pointer != pointer { return }
  if @sketch is some(scribble) { game.draw(scribble) }
  @gesture = none
}

pub fn cancel(pointer: Int) {
  if @gesture?.pointer == pointer { @gesture = none }
}
