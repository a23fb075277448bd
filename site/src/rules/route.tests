fn route(points: [(Int, Int)]) -> Route {
  Route.through(points.map(((x, y)) => Vector(F64(x), F64(y))))
}

test "a route may cross itself, and double back" {
  expect route([(100, 100), (400, 400), (400, 100), (100, 400)]).first_clash() is none
  expect route([(100, 100), (400, 100), (200, 100)]).first_clash() is none
}

test "a cushion clashes with another run that passes through it" {
  // The last run passes ten to the right of the first corner, just where its cushion is.
  blocked = route([(100, 200), (300, 200), (100, 250), (310, 400), (310, 50)])
  expect blocked.first_clash()?.suspects == [1, 3, 4]
  expect List.filled_by(5, i => blocked.clashes_around(i)) == [1, 1, 1, 1, 1]
}

test "two cushions clash if they'd stand in the same place" {
  back_to_back =
    route([(100, 190), (300, 200), (100, 210), (400, 500), (500, 210), (325, 200), (500, 190)])
  expect back_to_back.first_clash()?.suspects == [1, 5]
  expect back_to_back.clashes_around(1) == 1 and back_to_back.clashes_around(3) == 0
}

test "a run that's too short, or a turn that's too slight, is a clash" {
  expect route([(100, 100), (105, 100)]).first_clash()?.suspects == [0, 1]
  expect route([(100, 100), (300, 105), (500, 100)]).first_clash()?.suspects == [1]
}

test "moving or removing a stop aims its neighbors' cushions again" {
  var changed = route([(100, 100), (400, 100), (400, 400), (100, 400), (50, 200)])
  changed.move(2, Vector(500, 300))
  changed.remove(4)
  changed.remove(0)
  fresh = route([(400, 100), (500, 300), (100, 400)])
  expect changed.stops.map(stop => stop.stub) == fresh.stops.map(stop => stop.stub)
}
