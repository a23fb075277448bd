import ./figures { broken_up, points, star, strokes_of, tangle }

type FewCorners = Int where 0 <= it <= 24
type Stride = Int where 0 <= it <= 400

fn place_one(stroke: [Vector]) -> List<Vector?> { place_corners(Strokes.one(stroke)) }

test "a figure that has room is left as it was drawn" {
  expect place_one(points(star)) == points(star).map(corner => some(corner))
}

test "a corner that's against a rail moves in" {
  expect place_one(points([(100, 100), (500, 535), (900, 100)]))[1] == Vector(500, 510)
}

test "when a cushion would block a run, one corner moves a little and none is dropped" {
  figure = points([(100, 200), (300, 200), (100, 250), (320, 400), (320, 50)])
  places = place_one(figure)
  expect places[1] is some(moved) and moved.distance_to(figure[1]).is_near(3.0, 1e-9)
  for i in [0, 2, 3, 4] { expect places[i] == figure[i] }
}

test "corners are dropped from a knot that's too tight for them all" {
  places = place_one(List.filled(40, Vector(500, 270)))
  expect 2 < places.count(place => place is not none) < 40
}

test "the slightest corners go when there are more than there are cushions" {
  // This zigzags along the top and back along the bottom, where the teeth are much shallower.
  top = List.filled_by(60, i => Vector(35.0 + F64(i) * 15.0, 160.0 - F64(i % 2) * 100.0))
  bottom = List.filled_by(60, i => Vector(970.0 - F64(i) * 15.0, 400.0 + F64(i % 2) * 12.0))
  places = place_one(top + bottom)
  expect places.count(place => place is not none) == 102
  expect places[..60].all(place => place is not none)
}

test "nothing clashes afterward, and no corner goes far" (
  seed: u32,
  size: FewCorners,
  stride: Stride,
) {
  figure = tangle(seed, size, F64(stride))
  places = place_corners(each(Strokes.one(figure), broken_up(figure, seed)))
  expect Route.through(places.filter_map(place => place)).first_clash() is none
  for i, place in places {
    if place is some(at) { expect at.distance_to(within_margin(figure[i])) < 36.001 }
  }
}

test "no corner that moved or was dropped could simply be put back" (
  seed: u32,
  size: FewCorners,
  stride: Stride,
) {
  figure = tangle(seed, size, F64(stride))
  places = place_corners(each(Strokes.one(figure), broken_up(figure, seed)))
  for i, drawn in figure {
    if places[i] == within_margin(drawn) { continue }
    var restored = copy places
    restored[i] = within_margin(drawn)
    expect Route.through(restored.filter_map(place => place)).first_clash() is not none
  }
}

test "every corner ends up 30 from the rails, and one that was drawn nearer only comes in so far" (
  seed: u32,
  size: FewCorners,
  stride: Stride,
) {
  figure = tangle(seed, size, F64(stride))
  for i, place in place_one(figure) {
    at = place else continue
    home = Vector(figure[i].x.clamp(30.0, 970.0), figure[i].y.clamp(30.0, 510.0))
    expect 30.0 <= at.x <= 970.0 and 30.0 <= at.y <= 510.0 and at.distance_to(home) < 36.001
  }
}

test "a corner is only dropped if moving it by up to 36 is no help" (seed: u32) {
  figure = tangle(seed, 24, 6)
  places = place_one(figure)
  for i, drawn in figure {
    if places[i] is not none { continue }
    for distance in [3.0, 6.0, 10.0, 15.0, 21.0, 28.0, 36.0] {
      for way in [Vector(1, 0), Vector(0, 1), Vector(-1, 0), Vector(0, -1)] {
        var restored = copy places
        restored[i] = within_margin(within_margin(drawn) + way * distance)
        expect Route.through(restored.filter_map(place => place)).first_clash() is not none
      }
    }
  }
}

// Tall teeth, with a short hook at each end that's slighter than any of them.
fn comb(left: Int, teeth: Int) -> List<Vector> {
  zigzag = List.filled_by(teeth, i => (left + 8 * i, 100 + 300 * (i % 2)))
  (x, y) = zigzag[teeth - 1]
  points([(left - 8, 110)] + zigzag + [(x + 8, y - 10)])
}

test "past 100 cushions, dots and the ends of strokes stay, however slight they are" {
  // The dot is nearly in line with the ends to each side of it.
  figure = strokes_of([comb(60, 50), [Vector(490, 260)], comb(540, 50)])
  places = place_corners(figure)
  expect places.count(place => place is not none) == 102 and places.size == 105
  for end in [0, 51, 52, 53, 104] { expect places[end] is not none }
}

test "a figure of one stroke still loses its slightest corners, even if one is an end" {
  places = place_one(comb(60, 102))
  expect List.filled_by(104, i => i).filter(i => places[i] is none) == [0, 102]
}

test "when there are too many ends as well, every other corner is dropped" {
  // Each stroke's middle corner is far out of line, and its ends are a tooth of the zigzag.
  figure = strokes_of(List.filled_by(55, i => {
    points([(60 + 16 * i, 100), (64 + 16 * i, 490), (68 + 16 * i, 300)])
  }))

  places = place_corners(figure)
  expect places.count(place => place is not none) == 102
  for i in 0..55 { expect places[3 * i + 1] is none }
}

test "in a crowded scrawl, an end or a dot is only dropped if it has no room" {
  // The last of these has three ends by one pocket.
  (seed, size) = each((u32(1), 160), (u32(2), 160), (u32(3), 400), (u32(101), 120))
  corners = tangle(seed, size, 150)
  places = place_corners(strokes_of([corners[..60].list(), [corners[60]], corners[61..].list()]))
  expect places.count(place => place is not none) <= 102
  for end in [0, 59, 60, 61, size - 1] {
    if places[end] is not none { continue }
    var restored = copy places
    restored[end] = within_margin(corners[end])
    expect Route.through(restored.filter_map(place => place)).first_clash() is not none
  }
}

// What the planner does before it looks for lines and dots to save.
fn without_saving(figure: Strokes) -> List<Vector?> {
  var route = Route.through(figure.points.map(within_margin))
  while route.first_clash() is some(clash) { mend(edit route, clash, figure) }
  take_back_all_changes(edit route, figure)
  List.filled_by(figure.points.size, i => route.stops.first_where(it => it.corner == i)?.at)
}

test "saving lines and dots drops nothing more, and leaves alone a figure that lost none" (
  seed: u32,
  size: FewCorners,
  stride: Stride,
) {
  figure = broken_up(tangle(seed, size, F64(stride) / 10.0), seed)
  (before, after) = (without_saving(figure), place_corners(figure))
  for i, place in before { expect place is none or after[i] is not none }

  var left = List.filled(figure.count(), 0)
  for i, place in before {
    if place is not none { left[figure.numbers[i]] += 1 }
  }

  if every i, line in figure.lines() { left[i] >= min(line.size, 2) } { expect after == before }
}
