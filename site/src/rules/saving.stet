// The planner's third search, which moves two corners at once to save a line or a dot.
import ./leeway { places_for }
import ./route { Route }
import ./strokes { Strokes }

// The search has to be too short to notice. A try takes longer the more stops there are, so it's
// tries times stops that are limited. Whatever it saves, each dropped corner is then tried again,
// so it's left out where there are many of those.
const most_work = 150_000
const most_dropped = 30

// Where a stroke has lost its line or its dot, puts back any corner that a second one can make way
// for, and returns whether it did. Other figures are left alone, so their links keep their
// cushions.
pub fn save_lines_and_dots(edit route: Route, figure: Strokes) -> Bool {
  if not (0 < figure.points.size - route.stops.size <= most_dropped) { return false }

  var has_changed = false, tries_left = most_work / route.stops.size
  for corner, stroke in figure.numbers {
    is_dropped = route.index_of(corner) is none
    is_lost = route.stops.count(stop => figure.numbers[stop.corner] == stroke) < 2
    if is_dropped and is_lost and route.has_spare_cushion() {
      if squeeze_in(edit route, figure, corner, edit tries_left) { has_changed = true }
    }
  }

  has_changed
}

// Puts back a dropped corner, as near home as it can go with one other stop moved out of its way.
// If there's no such place, the route is left as it was.
fn squeeze_in(edit route: Route, figure: Strokes, corner: Int, edit tries_left: Int) -> Bool {
  route.try_adding(corner, places_for(figure.points[corner]), (edit tried, index) => {
    if tries_left <= 0 { return :go_back }
    tries_left -= 1
    fits = tried.is_clear_around(index) or make_way(edit tried, figure, index, edit tries_left)
    if fits { :stay } else { :try_next }
  })
}

// Moves one other stop to where neither it nor this one clashes, and returns whether it could.
fn make_way(edit route: Route, figure: Strokes, index: Int, edit tries_left: Int) -> Bool {
  for other in route.in_way_of(index) {
    places = places_for(figure.points[route.stops[other].corner])
    has_moved = route.try_moving(other, places, (edit tried, _) => {
      tries_left -= 1
      if tried.is_clear_around(index) and tried.is_clear_around(other) { :stay } else { :try_next }
    })

    if has_moved { return true }
  }

  false
}
