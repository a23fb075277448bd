import ./figures { broken_up, points, reduce, strokes_of, tangle }
import ./scribble { Scribble }

type CornerCount = Int where 1 <= it <= 2000

// Links that people have already sent depend on this.
expect encode(Strokes.one(points([(1, 2), (1000, 540)]))) == "2.AAEAAgPoAhw"
expect decode("AAEAAgPoAhw") == Strokes.one(points([(1, 2), (1000, 540)]))
expect encode(strokes_of([[Vector(1, 2)], [Vector(1000, 540)]])) == "2.AAEAAoPoAhw"

test "a figure comes back from its link exactly" (seed: u32, size: CornerCount) {
  corners = tangle(seed, size, 200)
  for figure in [Strokes.one(corners), broken_up(corners, seed)] {
    expect decode(encode(figure)) == figure
  }
}

test "an older link, which has no count, still opens" (seed: u32, size: CornerCount) {
  figure = Strokes.one(tangle(seed, size, 200))
  expect decode(encode_corners(figure)) == figure
}

test "a link whose count is wrong is refused" {
  expect decode("{each("", "0", "1", "3", "02", "two", "2.")}.AAEAAgPoAhw") is none
}

test "a link that's cut in the middle of a corner, off the cloth or too long is refused" {
  expect decode("") is none
  expect decode("not a figure") is none
  expect decode("AAEAAgPo") is none
  expect decode(encode(Strokes.one(points([(1, 2), (1001, 540)])))) is none
  expect decode(encode(Strokes.one(tangle(1, 2001, 200)))) is none
}

test "a lift is refused before the first corner, off the cloth, or in a link with no count" {
  expect decode("2.AAEAAoPoAhw") is not none
  expect decode(each("2.gAEAAgPoAhw", "2.AAEAAoPpAhw", "AAEAAoPoAhw")) is none
}

test "whatever a hand draws, on the cloth or off it, its link holds exactly" (
  press: (i16, i16),
  moves: List<(i16, i16)>,
) {
  hand = ([press] + moves).map(((x, y)) => Vector(F64(x), F64(y)) / 7.0)
  figure = Strokes.one(reduce(Scribble.through(hand).points))
  expect decode(encode(figure)) == figure
}

test "a link opens as its whole figure or not at all" {
  // The sizes are on each side of a multiple of three bytes, and of a power of ten.
  corners = tangle(1, each(1, 2, 3, 4, 9, 10, 11, 99, 100, 101, 999, 1000, 2000), 200)
  link = encode(each(Strokes.one(corners), broken_up(corners, 1)))
  for size in 0..=link.size { expect (decode(link[..size]) is none) == (size < link.size) }
}
