import ./figures { points, star, tangle }

type FewCorners = Int where 0 <= it <= 24
type Stride = Int where 0 <= it <= 400

test "a figure that has room is left as it was drawn" {
  expect place_corners(star()) == star().map(corner => some(corner))
}

test "a corner that's against a rail moves in" {
  expect place_corners(points([(100, 100), (500, 535), (900, 100)]))[1] == Vector(500, 510)
}

test "when a cushion would block a run, one corner moves a little and none is dropped" {
  figure = points([(100, 200), (300, 200), (100, 250), (320, 400), (320, 50)])
  places = place_corners(figure)
  expect places[1] is some(moved) and moved.distance_to(figure[1]).is_near(3.0, 1e-9)
  for i in [0, 2, 3, 4] { expect places[i] == figure[i] }
}

test "corners are dropped from a knot that's too tight for them all" {
  places = place_corners(List.filled(40, Vector(500, 270)))
  expect 2 < places.count(place => place is not none) < 40
}

test "the slightest corners go when there are more than there are cushions" {
  // This zigzags along the top and back along the bottom, where the teeth are much shallower.
  top = List.filled_by(60, i => Vector(35.0 + F64(i) * 15.0, 160.0 - F64(i % 2) * 100.0))
  bottom = List.filled_by(60, i => Vector(970.0 - F64(i) * 15.0, 400.0 + F64(i % 2) * 12.0))
  places = place_corners(top + bottom)
  expect places.count(place => place is not none) == 102
  expect places[..60].all(place => place is not none)
}

test "nothing clashes afterward, and no corner goes far" (
  seed: u32,
  size: FewCorners,
  stride: Stride,
) {
  figure = tangle(seed, size, F64(stride))
  places = place_corners(figure)
  expect Route.through(places.filter_map(place => place)).first_clash() is none
  for i, place in places {
    if place is some(at) { expect at.distance_to(within_margin(figure[i])) < 36.001 }
  }
}

test "no corner that moved or was dropped could simply be put back" (
  seed: u32,
  size: FewCorners,
  stride: Stride,
) {
  figure = tangle(seed, size, F64(stride))
  places = place_corners(figure)
  for i, drawn in figure {
    if places[i] == within_margin(drawn) { continue }
    var restored = copy places
    restored[i] = within_margin(drawn)
    expect Route.through(restored.filter_map(place => place)).first_clash() is not none
  }
}

test "every corner ends up 30 from the rails, and one that was drawn nearer only comes in so far" (
  seed: u32,
  size: FewCorners,
  stride: Stride,
) {
  figure = tangle(seed, size, F64(stride))
  for i, place in place_corners(figure) {
    at = place else continue
    home = Vector(figure[i].x.clamp(30.0, 970.0), figure[i].y.clamp(30.0, 510.0))
    expect 30.0 <= at.x <= 970.0 and 30.0 <= at.y <= 510.0 and at.distance_to(home) < 36.001
  }
}

test "a corner is only dropped if moving it by up to 36 is no help" (seed: u32) {
  figure = tangle(seed, 24, 6)
  places = place_corners(figure)
  for i, drawn in figure {
    if places[i] is not none { continue }
    for distance in [3.0, 6.0, 10.0, 15.0, 21.0, 28.0, 36.0] {
      for way in [Vector(1, 0), Vector(0, 1), Vector(-1, 0), Vector(0, -1)] {
        var restored = copy places
        restored[i] = within_margin(within_margin(drawn) + way * distance)
        expect Route.through(restored.filter_map(place => place)).first_clash() is not none
      }
    }
  }
}
