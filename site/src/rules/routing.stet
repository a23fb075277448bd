// Moves and drops a figure's corners until every one has room for a cushion.
import ./leeway { within_margin }
import ./mending { drop_surplus_corners, mend }
import ./route { Route }
import ./saving { save_lines_and_dots }
import ./strokes { Strokes }
import ./taking_back { take_back_all_changes }
import ./vector { Vector }

// Where each corner of the figure ends up, or none if it's dropped.
pub fn place_corners(figure: Strokes) -> List<Vector?> {
  claim result.size == figure.points.size

  var route = Route.through(figure.points.map(within_margin))
  drop_surplus_corners(edit route, figure)

  // Each pass leaves fewer clashes or fewer stops, so this ends.
  while route.first_clash() is some(clash) { mend(edit route, clash, figure) }

  take_back_all_changes(edit route, figure)
  if save_lines_and_dots(edit route, figure) { take_back_all_changes(edit route, figure) }

  List.filled_by(figure.points.size, corner => route.index_of(corner).map(i => route.stops[i].at))
}
