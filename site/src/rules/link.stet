// A figure as the text that a link carries: each corner's x and y in two bytes each, in base 64.
import codec
import ./cloth
import ./scribble { most_points }
import ./vector { Vector }

pub fn encode(figure: [Vector]) -> Text {
  var bytes = List<u8>()
  for corner in figure {
    bytes.put_be16(u16(corner.x.to_int_clamped(0, 65_535)))
    bytes.put_be16(u16(corner.y.to_int_clamped(0, 65_535)))
  }

  codec.base64_url(bytes)
}

// This is none unless the text is a figure that could have been drawn on this table.
pub fn decode(text: Str) -> List<Vector>? {
  bytes = try codec.from_base64_exact(text, codec.base64_url_safe)
  if bytes.size % 4 != 0 or not (1 <= bytes.size / 4 <= most_points) { return none }

  var figure = List<Vector>()
  for at in 0..bytes.size by 4 {
    corner = Vector(F64(try bytes.be16(at)), F64(try bytes.be16(at + 2)))
    if corner != cloth.keep_inside(corner, 0.0) { return none }
    figure.push(corner)
  }

  figure
}

// Wherever a link is cut, what's left doesn't pass for a figure.
pub proof fn a_cut_link_is_refused(figure: [Vector], left: Str) {
  require left.is_prefix_of(encode(figure)), left != encode(figure)
  claim decode(left) is none
}
