// A figure as the text that a link carries: how many corners it has, a dot, and then each corner's
// x and y in two bytes each, in base 64. The count comes first, so that a cut can't take it away.
import codec
import ./cloth
import ./scribble { most_points }
import ./strokes { Strokes }
import ./vector { Vector }

// This is added to the x of a corner that begins a new stroke. No x on the cloth is so large.
const lift = 32_768

// An empty table has no link.
pub fn encode(figure: Strokes) -> Text {
  if figure.is_empty() { "" } else { "{figure.points.size}.{encode_corners(figure)}" }
}

fn encode_corners(figure: Strokes) -> Text {
  claim result.size == (figure.points.size * 16 + 2) / 3
  claim codec.from_base64_exact(result, codec.base64_url_safe) is some(packed)
    and has_lifts_of(figure, packed)

  var bytes = List<u8>()
  for i, corner in figure.points {
    invariant bytes.size == 4 * i
    invariant every done in 1..i { figure.lifts_before(done) == (bytes[4 * done] >= 128) }

    x = corner.x.to_int_clamped(0, lift - 1)
    bytes.put_be16(u16(if figure.lifts_before(i) { x + lift } else { x }))
    bytes.put_be16(u16(corner.y.to_int_clamped(0, 65_535)))
  }

  codec.base64_url(bytes)
}

spec fn has_lifts_of(figure: Strokes, bytes: [u8]) -> Bool {
  bytes.size == 4 * figure.points.size
    and every i in 1..figure.points.size { figure.lifts_before(i) == (bytes[4 * i] >= 128) }
}

// This is none unless the text is a figure that could have been drawn on this table.
pub fn decode(text: Str) -> Strokes? {
  (count, some(corners)) = text.cut('.') else {
    // Older links have just the corners, of one stroke.
    older = try decode_corners(text)
    return if older.count() == 1 { older } else { none }
  }

  figure = try decode_corners(corners)
  if count == "{figure.points.size}" { figure } else { none }
}

fn decode_corners(text: Str) -> Strokes? {
  claim if result is some(figure) {
    figure.points.size >= 1
      and figure.points.size * 16 <= text.size * 3
      and codec.from_base64_exact(text, codec.base64_url_safe) is some(packed)
      and has_lifts_of(figure, packed)
  }

  bytes = try codec.from_base64_exact(text, codec.base64_url_safe)
  if bytes.size % 4 != 0 or not (1 <= bytes.size / 4 <= most_points) { return none }

  var figure = Strokes()
  for at in 0..bytes.size by 4 {
    invariant 4 * figure.points.size == at

    x = Int(try bytes.be16(at))
    is_apart = at > 0 and x >= lift
    corner = Vector(F64(if is_apart { x - lift } else { x }), F64(try bytes.be16(at + 2)))
    if corner != cloth.keep_inside(corner, 0.0) { return none }
    figure.extend([corner], is_apart)
  }

  figure
}

// Wherever a link is cut, what's left doesn't pass for a figure.
pub proof fn a_cut_link_is_refused(figure: Strokes, left: Str) {
  require figure.points.size <= most_points,
    left.is_prefix_of(encode(figure)),
    left != encode(figure)
  claim decode(left) is none

  // A cut before the dot leaves too few characters for a corner, and one after it leaves too few
  // corners for the count.
  count = signed_decimal(figure.points.size)
  if left.size > count.size { prove left == count + ['.'] + left.bytes[count.size + 1..] }
}

// A whole link that opens has every corner, with the hand lifted before just the same ones.
pub proof fn a_link_keeps_its_strokes(figure: Strokes) {
  require figure.points.size <= most_points
  claim if decode(encode(figure)) is some(opened) {
    opened.points.size == figure.points.size
      and every i in 0..figure.points.size { opened.lifts_before(i) == figure.lifts_before(i) }
  }
}
