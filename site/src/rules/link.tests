import ./figures { points, tangle }
import ./reduction { reduce }
import ./scribble { Scribble }

type CornerCount = Int where 1 <= it <= 2000

// Links that people have already sent depend on this.
expect encode(points([(1, 2), (1000, 540)])) == "2.AAEAAgPoAhw"
expect decode("AAEAAgPoAhw") == points([(1, 2), (1000, 540)])

test "a figure comes back from its link exactly" (seed: u32, size: CornerCount) {
  figure = tangle(seed, size, 200)
  expect decode(encode(figure)) == figure
}

test "an older link, which has no count, still opens" (seed: u32, size: CornerCount) {
  figure = tangle(seed, size, 200)
  expect decode(encode_corners(figure)) == figure
}

test "a link whose count is wrong is refused" {
  expect decode("{each("", "0", "1", "3", "02", "two", "2.")}.AAEAAgPoAhw") is none
}

test "a link that's cut in the middle of a corner, off the cloth or too long is refused" {
  expect decode("") is none
  expect decode("not a figure") is none
  expect decode("AAEAAgPo") is none
  expect decode(encode(points([(1, 2), (1001, 540)]))) is none
  expect decode(encode(tangle(1, 2001, 200))) is none
}

test "whatever a hand draws, on the cloth or off it, its link holds exactly" (
  press: (i16, i16),
  moves: List<(i16, i16)>,
) {
  hand = ([press] + moves).map(((x, y)) => Vector(F64(x), F64(y)) / 7.0)
  figure = reduce(Scribble.through(hand).points)
  expect decode(encode(figure)) == figure
}

test "a link opens as its whole figure or not at all" {
  // The sizes are on each side of a multiple of three bytes, and of a power of ten.
  link = encode(tangle(1, each(1, 2, 3, 4, 9, 10, 11, 99, 100, 101, 999, 1000, 2000), 200))
  for size in 0..=link.size { expect (decode(link[..size]) is none) == (size < link.size) }
}
