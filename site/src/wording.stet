// Puts a stroke's progress and the judge's verdict into words. People count cushions from one.
import ./rules/collision { Obstacle }
import ./rules/outcome { Outcome }
import ./rules/scribble { most_points }
import ./rules/strokes { Strokes }
import ./rules/vector { Vector }
import ./rules/verdict { Verdict }

// A title, and what to do next.
pub fn while_drawing(sketch: Strokes) -> (Str, Str) {
  if sketch.points.size == most_points {
    ("Out of chalk", "That's as much as one shot can hold. Let go to play it.")
  } else {
    ("Drawing", "Let go, and the cushions will be set out.")
  }
}

pub table headline(outcome: Outcome) -> Str {
  :clean      => "Shot complete"
  :crooked    => "Complete, but crooked"
  :incomplete => "Not complete"
}

pub fn explanation(verdict: Verdict, cushion_count: Int) -> Text {
  match verdict {
    :complete if cushion_count == 0 => "A straight line needs no cushions. Try some corners."
    :complete if cushion_count == 1 => "The ball hit its one cushion, and nothing else."
    :complete if cushion_count == 2 => "The ball hit both cushions in order, and nothing else."
    :complete => "The ball hit all {cushion_count} cushions in order, and nothing else."
    :stopped_short(after) => "The ball stopped without reaching cushion {after + 1}."
    :strayed(after, into) if after == cushion_count =>
      "After its last cushion, the ball {meeting(into)}."
    :strayed(after, into) => "Cushion {after + 1} was next, but the ball {meeting(into)}."
  }
}

fn meeting(obstacle: Obstacle) -> Text {
  match obstacle {
    :cushion(index) => "hit cushion {index + 1}"
    :rail => "hit the rail"
    :pocket => "dropped into a pocket"
  }
}

pub fn label(obstacle: Obstacle) -> Text {
  match obstacle {
    :cushion(index) => "{index + 1}"
    :rail => "rail"
    :pocket => "pocket"
  }
}

expect explanation(:complete, 3) == "The ball hit all 3 cushions in order, and nothing else."
expect explanation(:stopped_short(2), 4) == "The ball stopped without reaching cushion 3."
expect explanation(:strayed(2, :cushion(0)), 4) == "Cushion 3 was next, but the ball hit cushion 1."

expect explanation(:strayed(4, :pocket), 4)
  == "After its last cushion, the ball dropped into a pocket."

test "the hand is told when the chalk has run out, and not before" {
  to_and_fro = List.filled_by(2000, i => Vector(F64(i % 2) * 100.0, 0))
  expect while_drawing(Strokes.one(to_and_fro[..1999])).0 == "Drawing"
  expect while_drawing(Strokes.one(to_and_fro)).0 == "Out of chalk"
}
