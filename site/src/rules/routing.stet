// Moves and drops a figure's corners until every one has room for a cushion.
import math { tau }
import ./cloth
import ./route { Choice, Clash, Route, most_stops }
import ./segment { Segment }
import ./strokes { Strokes }
import ./vector { Vector }

// Corners stay this far from the rails, which leaves room for a cushion and avoids the pockets.
const margin = 30.0

// A corner may move by any of these distances, in any of twelve directions.
const nudge_distances = [3.0, 6.0, 10.0, 15.0, 21.0, 28.0, 36.0]
const nudges: List<Vector> = [Vector {}] + nudge_distances.flat_map(ring)

fn ring(radius: F64) -> List<Vector> {
  List.filled_by(12, i => Vector((tau * F64(i) / 12.0).cos(), (tau * F64(i) / 12.0).sin()) * radius)
}

// The search for room for a lost line or dot is kept too short to notice. A try takes longer the
// more stops there are, so it's tries times stops that are limited. Whatever it saves, each dropped
// corner is then tried again, so it's left out where there are many of those.
const most_work = 150_000
const most_dropped = 30

// Where each corner of the figure ends up, or none if it's dropped.
pub fn place_corners(figure: Strokes) -> List<Vector?> {
  claim result.size == figure.points.size

  var route = Route.through(figure.points.map(within_margin))
  while route.stops.size > most_stops {
    route.remove(least_missed(route, List.filled_by(route.stops.size, i => i), figure))
  }

  // Each pass leaves fewer clashes or fewer stops, so this ends.
  while route.first_clash() is some(clash) { mend(edit route, clash, figure) }

  take_back_all_changes(edit route, figure)
  if save_marks(edit route, figure) { take_back_all_changes(edit route, figure) }

  List.filled_by(figure.points.size, corner => route.index_of(corner).map(i => route.stops[i].at))
}

// Dots and the ends of strokes are the last to be dropped. A lone stroke's ends aren't spared,
// since that would change the shot for links that people have already sent.
fn is_spared(figure: Strokes, corner: Int) -> Bool {
  is_first = corner == 0 or figure.lifts_before(corner)
  is_last = corner == figure.points.size - 1 or figure.lifts_before(corner + 1)
  figure.count() > 1 and (is_first or is_last)
}

fn within_margin(point: Vector) -> Vector { cloth.keep_inside(point, margin) }

// The places that a corner may take, with the nearest first.
fn places_for(drawn: Vector) -> List<Vector> {
  home = within_margin(drawn)
  nudges.map(nudge => within_margin(home + nudge))
}

// `gain` is how many clashes it gets rid of, and `distance` is from where the corner was drawn.
data Move { index: Int, to: Vector, gain: Int, distance: F64 }

fn mend(edit route: Route, clash: Clash, figure: Strokes) {
  var moves = List<Move>()
  for index in clash.suspects {
    if best_move(edit route, index, figure.points[route.stops[index].corner]) is some(move) {
      moves.push(move)
    }
  }

  if moves.min_by(move => move.distance / F64(move.gain)) is some(move) {
    route.move(move.index, move.to)
  } else {
    route.remove(least_missed(route, clash.suspects, figure))
  }
}

// The nearest of the places that leave the fewest clashes. The route is left as it was.
fn best_move(edit route: Route, index: Int, drawn: Vector) -> Move? {
  before = route.clashes_around(index)
  var best: Move? = none, fewest = before
  _ = route.try_moving(index, places_for(drawn), (edit tried, _) => {
    left = tried.clashes_around(index, enough: fewest)
    if left < fewest {
      to = tried.stops[index].at
      best = Move { index, to, gain: before - left, distance: drawn.distance_to(to) }
      fewest = left
    }

    if fewest == 0 { :go_back } else { :try_next }
  })

  best
}

// Of some stops, the one whose loss would change the line least, and a spared one only if they all
// are.
fn least_missed(route: Route, indexes: [Int], figure: Strokes) -> Int {
  last = route.stops.size - 1
  indexes.min_by(index => {
    shortcut = Segment(
      route.stops[if index == 0 { 1 } else { index - 1 }].at,
      route.stops[if index == last { last - 1 } else { index + 1 }].at,
    )
    (is_spared(figure, route.stops[index].corner), shortcut.distance_to(route.stops[index].at))
  }) else panic("there's no stop to choose from")
}

// Mending one clash can take away the reason for an earlier change. The spared corners have first
// call on any cushions that are left.
fn take_back_all_changes(edit route: Route, figure: Strokes) {
  corners = List.filled_by(figure.points.size, i => i)
  spared = corners.filter(corner => is_spared(figure, corner))
  others = corners.filter(corner => not is_spared(figure, corner))
  while take_back_changes(edit route, figure, spared)
    or take_back_changes(edit route, figure, others) {}
}

// Returns whether anything changed.
fn take_back_changes(edit route: Route, figure: Strokes, corners: [Int]) -> Bool {
  var has_changed = false
  for corner in corners {
    if take_back_change(edit route, corner, figure.points[corner]) { has_changed = true }
  }

  has_changed
}

// Brings a moved corner as near home as it can go, or puts back a dropped one if it now has room.
fn take_back_change(edit route: Route, corner: Int, drawn: Vector) -> Bool {
  if route.index_of(corner) is some(index) {
    moved_by = drawn.distance_to(route.stops[index].at)
    nearer = places_for(drawn).filter(to => drawn.distance_to(to) < moved_by)
    route.try_moving(index, nearer, stay_if_clear)
  } else {
    route.has_spare_cushion() and route.try_adding(corner, places_for(drawn), stay_if_clear)
  }
}

fn stay_if_clear(edit route: Route, index: Int) -> Choice {
  if route.is_clear_around(index) { :stay } else { :try_next }
}

// Where a stroke has lost its line or its dot, puts back any corner that a second one can make way
// for, and returns whether it did. Other figures are left alone, so their links keep their
// cushions.
fn save_marks(edit route: Route, figure: Strokes) -> Bool {
  if not (0 < figure.points.size - route.stops.size <= most_dropped) { return false }

  var has_changed = false, tries_left = most_work / route.stops.size
  for corner, stroke in figure.numbers {
    is_dropped = route.index_of(corner) is none
    is_lost = route.stops.count(stop => figure.numbers[stop.corner] == stroke) < 2
    if is_dropped and is_lost and route.has_spare_cushion() {
      if squeeze_in(edit route, figure, corner, edit tries_left) { has_changed = true }
    }
  }

  has_changed
}

// Puts back a dropped corner, as near home as it can go with one other stop moved out of its way.
// If there's no such place, the route is left as it was.
fn squeeze_in(edit route: Route, figure: Strokes, corner: Int, edit tries_left: Int) -> Bool {
  route.try_adding(corner, places_for(figure.points[corner]), (edit tried, index) => {
    if tries_left <= 0 { return :go_back }
    tries_left -= 1
    fits = tried.is_clear_around(index) or make_way(edit tried, figure, index, edit tries_left)
    if fits { :stay } else { :try_next }
  })
}

// Moves one other stop to where neither it nor this one clashes, and returns whether it could.
fn make_way(edit route: Route, figure: Strokes, index: Int, edit tries_left: Int) -> Bool {
  for other in route.in_way_of(index) {
    places = places_for(figure.points[route.stops[other].corner])
    has_moved = route.try_moving(other, places, (edit tried, _) => {
      tries_left -= 1
      if tried.is_clear_around(index) and tried.is_clear_around(other) { :stay } else { :try_next }
    })

    if has_moved { return true }
  }

  false
}
