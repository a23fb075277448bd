// How far a corner may be moved, and which corners are the last to be dropped.
import math { tau }
import ./cloth
import ./strokes { Strokes }
import ./vector { Vector }

// Corners stay this far from the rails, which leaves room for a cushion and avoids the pockets.
const margin = 30.0

// A corner may move by any of these distances, in any of twelve directions.
const nudge_distances = [3.0, 6.0, 10.0, 15.0, 21.0, 28.0, 36.0]
const nudges: List<Vector> = [Vector {}] + nudge_distances.flat_map(ring)

fn ring(radius: F64) -> List<Vector> {
  List.filled_by(12, i => Vector((tau * F64(i) / 12.0).cos(), (tau * F64(i) / 12.0).sin()) * radius)
}

pub fn within_margin(point: Vector) -> Vector { cloth.keep_inside(point, margin) }

// The places that a corner may take, with the nearest first.
pub fn places_for(drawn: Vector) -> List<Vector> {
  home = within_margin(drawn)
  nudges.map(nudge => within_margin(home + nudge))
}

// Dots and the ends of strokes are the last to be dropped. A lone stroke's ends aren't spared,
// since that would change the shot for links that people have already sent.
pub fn is_spared(figure: Strokes, corner: Int) -> Bool {
  is_first = corner == 0 or figure.lifts_before(corner)
  is_last = corner == figure.points.size - 1 or figure.lifts_before(corner + 1)
  figure.count() > 1 and (is_first or is_last)
}
