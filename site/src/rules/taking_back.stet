// The planner's second search. Mending one clash can take away the reason for an earlier change.
import ./leeway { is_spared, places_for }
import ./route { Choice, Route }
import ./strokes { Strokes }
import ./vector { Vector }

// The spared corners have first call on any cushions that are left.
pub fn take_back_all_changes(edit route: Route, figure: Strokes) {
  corners = List.filled_by(figure.points.size, i => i)
  spared = corners.filter(corner => is_spared(figure, corner))
  others = corners.filter(corner => not is_spared(figure, corner))
  while take_back_changes(edit route, figure, spared)
    or take_back_changes(edit route, figure, others) {}
}

// Returns whether anything changed.
fn take_back_changes(edit route: Route, figure: Strokes, corners: [Int]) -> Bool {
  var has_changed = false
  for corner in corners {
    if take_back_change(edit route, corner, figure.points[corner]) { has_changed = true }
  }

  has_changed
}

// Brings a moved corner as near home as it can go, or puts back a dropped one if it now has room.
fn take_back_change(edit route: Route, corner: Int, drawn: Vector) -> Bool {
  if route.index_of(corner) is some(index) {
    moved_by = drawn.distance_to(route.stops[index].at)
    nearer = places_for(drawn).filter(to => drawn.distance_to(to) < moved_by)
    route.try_moving(index, nearer, stay_if_clear)
  } else {
    route.has_spare_cushion() and route.try_adding(corner, places_for(drawn), stay_if_clear)
  }
}

fn stay_if_clear(edit route: Route, index: Int) -> Choice {
  if route.is_clear_around(index) { :stay } else { :try_next }
}
