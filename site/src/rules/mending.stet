// The planner's first search, which moves and drops corners until nothing clashes.
import ./leeway { is_spared, places_for }
import ./route { Clash, Route, most_stops }
import ./segment { Segment }
import ./strokes { Strokes }
import ./vector { Vector }

pub fn drop_surplus_corners(edit route: Route, figure: Strokes) {
  while route.stops.size > most_stops {
    route.remove(least_missed(route, List.filled_by(route.stops.size, i => i), figure))
  }
}

// `gain` is how many clashes it gets rid of, and `distance` is from where the corner was drawn.
data Move { index: Int, to: Vector, gain: Int, distance: F64 }

// Moves the suspect that does most good for the distance, or drops one if no move helps.
pub fn mend(edit route: Route, clash: Clash, figure: Strokes) {
  var moves = List<Move>()
  for index in clash.suspects {
    if best_move(edit route, index, figure.points[route.stops[index].corner]) is some(move) {
      moves.push(move)
    }
  }

  if moves.min_by(move => move.distance / F64(move.gain)) is some(move) {
    route.move(move.index, move.to)
  } else {
    route.remove(least_missed(route, clash.suspects, figure))
  }
}

// The nearest of the places that leave the fewest clashes. The route is left as it was.
fn best_move(edit route: Route, index: Int, drawn: Vector) -> Move? {
  before = route.clashes_around(index)
  var best: Move? = none, fewest = before
  _ = route.try_moving(index, places_for(drawn), (edit tried, _) => {
    left = tried.clashes_around(index, enough: fewest)
    if left < fewest {
      to = tried.stops[index].at
      best = Move { index, to, gain: before - left, distance: drawn.distance_to(to) }
      fewest = left
    }

    if fewest == 0 { :go_back } else { :try_next }
  })

  best
}

// Of some stops, the one whose loss would change the line least, and a spared one only if they all
// are.
fn least_missed(route: Route, indexes: [Int], figure: Strokes) -> Int {
  last = route.stops.size - 1
  indexes.min_by(index => {
    shortcut = Segment(
      route.stops[if index == 0 { 1 } else { index - 1 }].at,
      route.stops[if index == last { last - 1 } else { index + 1 }].at,
    )
    (is_spared(figure, route.stops[index].corner), shortcut.distance_to(route.stops[index].at))
  }) else panic("there's no stop to choose from")
}
