// A cushion that turns the ball at one corner of its route.
import ./cloth
import ./segment { Segment }
import ./vector { Vector }

pub const full_length = 40

// However short it gets, a cushion reaches this far to each side of where the ball meets it.
const shortest_arm = 4

// The room that the plan leaves between things that mustn't touch.
const clearance = 1.5

// `anchor` is the point of the spine that's behind the ball as it bounces. The two arms reach from
// there, `back` against the direction `along` and `forward` with it.
pub data Cushion { anchor: Vector, along: Vector, back: Int, forward: Int }

// A shifted cushion has its full length, but has slid along its own face.
pub type Fit = full | shifted | shortened

// The shortest cushion that sends a ball from `before` on to `after`, by way of `corner`.
pub fn Cushion.stub(before: Vector, corner: Vector, after: Vector) -> Cushion {
  // The cushion faces halfway between the two runs, and stands back to make room for the ball.
  facing = ((before - corner).unit() + (after - corner).unit()).unit()
  Cushion {
    anchor: corner - facing * cloth.reach,
    along: facing.perpendicular(),
    back: shortest_arm,
    forward: shortest_arm,
  }
}

pub fn Cushion.length(self) -> Int { @back + @forward }

pub fn Cushion.spine(self) -> Segment {
  Segment(@anchor - @along * F64(@back), @anchor + @along * F64(@forward))
}

pub fn Cushion.fit(self) -> Fit {
  claim (result is :shortened) == (@back + @forward < 40)
  claim (result is :shifted) == (@back + @forward >= 40 and @back != @forward)

  if @length() < full_length { return :shortened }
  if @back == @forward { :full } else { :shifted }
}

pub fn blocks(spine: Segment, run: Segment) -> Bool {
  claim result == spine.is_within(12.0, run)

  spine.is_within(cloth.reach + clearance, run)
}

pub fn overlap(spine: Segment, other: Segment) -> Bool {
  claim result == spine.is_within(8.5, other)

  spine.is_within(2.0 * cloth.cushion_radius + clearance, other)
}

test "a ball that comes straight back needs a cushion square across its path" {
  stub = Cushion.stub(Vector(100, 200), Vector(300, 200), Vector(150, 200))
  expect stub.spine() == Segment(Vector(310.5, 204), Vector(310.5, 196))
}
