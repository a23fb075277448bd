// Enlarges a figure until it fills the table. The sums are in whole numbers, so that a point which
// falls halfway between two units is always rounded up.
import ./vector { Vector }

// A figure that fills the table is this wide or this high, and has its middle here.
const full_width = 900
const full_height = 440
const middle_x = 500
const middle_y = 270

// How far some points reach, across the table or down it.
data Span { low: Int, high: Int }

fn Span.of(places: [Int]) -> Span? { Span { low: try places.min(), high: try places.max() } }

fn Span.length(self) -> Int { @high - @low }

// The spans are the sides of the small figure's box, and a length of `from` becomes one of `to`.
pub type Enlargement { across: Span, down: Span, from: Int, to: Int }

// This is none if there are no points, or they're all in one place, or they already fill the table.
pub fn Enlargement.to_fill(points: [Vector]) -> Enlargement? {
  across = try Span.of(points.map(point => whole(point.x)))
  down = try Span.of(points.map(point => whole(point.y)))
  (width, height) = (across.length(), down.length())
  if width >= full_width or height >= full_height or (width == 0 and height == 0) { return none }

  if width * full_height >= height * full_width {
    Enlargement { across, down, from: width, to: full_width }
  } else {
    Enlargement { across, down, from: height, to: full_height }
  }
}

pub fn Enlargement.apply(self, point: Vector) -> Vector {
  x = middle_x + @offset(whole(point.x), @across)
  y = middle_y + @offset(whole(point.y), @down)
  Vector(F64(x), F64(y))
}

// How far a place ends up from the middle of its span. That can be on a half, so all is doubled.
fn Enlargement.offset(self, place: Int, span: Span) -> Int {
  ((2 * place - span.low - span.high) * @to + @from).floor_div(2 * @from)
}

fn whole(place: F64) -> Int {
  place.to_int(low: 0, high: 1000) else panic("a drawing's points are on the cloth")
}
