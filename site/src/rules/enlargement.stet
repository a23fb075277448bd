// Enlarges a figure until it fills the table. The sums are in whole numbers, so that a point which
// falls halfway between two units is always rounded up.
import ./vector { Vector }

// A figure that fills the table is this wide or this high, and has its middle here.
const full_width = 900
const full_height = 440
const middle_x = 500
const middle_y = 270

// How far some points reach, across the table or down it.
data Span { low: Int, high: Int }

fn Span.of(places: [Int]) -> Span? { Span { low: try places.min(), high: try places.max() } }

fn Span.length(self) -> Int { @high - @low }

// The spans are the sides of the small figure's box, and a length of `from` becomes one of `to`.
pub type Enlargement { across: Span, down: Span, from: Int, to: Int }
  // It never shrinks a figure.
  claim 0 < @from < @to
  // The box ends up 900 wide or 440 high, and no more than that the other way.
  claim @across.length() * @to <= 900 * @from and @down.length() * @to <= 440 * @from
  claim @across.length() * @to == 900 * @from or @down.length() * @to == 440 * @from

// This is none if there are no points, or they're all in one place, or they already fill the table.
pub fn Enlargement.to_fill(points: [Vector]) -> Enlargement? {
  spec xs = points.map(point => whole(point.x))
  spec ys = points.map(point => whole(point.y))
  claim (result is none) == (extent(xs) >= 900 or extent(ys) >= 440 or extent(xs) + extent(ys) == 0)
  claim if result is some(it) { it.across.fits(xs) and it.down.fits(ys) }
  claim if result is some(it) {
    every point in points { it.encloses(point) }
  }

  across = try Span.of(points.map(point => whole(point.x)))
  down = try Span.of(points.map(point => whole(point.y)))
  (width, height) = (across.length(), down.length())
  if width >= full_width or height >= full_height or (width == 0 and height == 0) { return none }

  if width * full_height >= height * full_width {
    Enlargement { across, down, from: width, to: full_width }
  } else {
    Enlargement { across, down, from: height, to: full_height }
  }
}

spec fn extent(places: [Int]) -> Int { (places.max() else 0) - (places.min() else 0) }

spec fn Span.fits(self, places: [Int]) -> Bool { places.min() == @low and places.max() == @high }

spec fn Enlargement.encloses(self, point: Vector) -> Bool {
  @across.low <= whole(point.x) <= @across.high and @down.low <= whole(point.y) <= @down.high
}

pub fn Enlargement.apply(self, point: Vector) -> Vector {
  claim identical(result.x, F64(500 + @offset(whole(point.x), @across)))
  claim identical(result.y, F64(270 + @offset(whole(point.y), @down)))

  // No point of the box is sent near a rail, let alone off the cloth.
  claim if @encloses(point) { 50.0 <= result.x <= 950.0 and 50.0 <= result.y <= 490.0 }

  proof stays_within(self, whole(point.x), @across, 450)
  proof stays_within(self, whole(point.y), @down, 220)
  x = middle_x + @offset(whole(point.x), @across)
  y = middle_y + @offset(whole(point.y), @down)
  Vector(F64(x), F64(y))
}

// How far a place ends up from the middle of its span. That can be on a half, so all is doubled.
fn Enlargement.offset(self, place: Int, span: Span) -> Int {
  // It's (place - middle) * to / from, to the nearest whole unit, with halves rounded up.
  claim (2 * result - 1) * @from
    <= (2 * place - span.low - span.high) * @to
    < (2 * result + 1) * @from

  ((2 * place - span.low - span.high) * @to + @from).floor_div(2 * @from)
}

proof fn stays_within(it: Enlargement, place: Int, span: Span, reach: Int) {
  require (span.high - span.low) * it.to <= 2 * reach * it.from
  claim if span.low <= place <= span.high and it.offset(place, span) returns offset {
    -reach <= offset <= reach
  }
}

// Across the table or down it, every gap grows by the same factor, to within a unit. None closes.
pub proof fn gaps_grow_alike(it: Enlargement, span: Span, low: Int, high: Int) {
  require low <= high
  claim if it.offset(low, span) returns first and it.offset(high, span) returns last {
    ((last - first) * it.from - (high - low) * it.to).abs() < it.from and last - first >= high - low
  }
}

fn whole(place: F64) -> Int {
  place.to_int(low: 0, high: 1000) else panic("a drawing's points are on the cloth")
}
