// The figures that several files' tests share, and ways to make and plan others.
import random
import ./cloth
import ./plan { Plan }
import ./reduction { corner_indexes }
import ./strokes { Strokes }
import ./vector { Vector }

// Where the pockets should be, written out so that a test doesn't take it from `cloth`.
pub const pocket_centers = [
  Vector(0, 0), Vector(500, -8), Vector(1000, 0), Vector(0, 540), Vector(500, 548),
  Vector(1000, 540),
]

pub const star = [(300, 450), (450, 50), (600, 450), (230, 200), (670, 200), (300, 450)]
pub const peak = [(200, 400), (500, 100), (800, 400)]

pub fn points(pairs: [(Int, Int)]) -> List<Vector> { pairs.map(((x, y)) => Vector(F64(x), F64(y))) }

pub fn reduce(scribble: [Vector]) -> List<Vector> { corner_indexes(scribble).map(i => scribble[i]) }

// Corners all over the table and up against its rails. A small `stride` makes a tight knot.
pub fn tangle(seed: u32, size: Int, stride: F64) -> List<Vector> {
  var rng = random.new(seed), figure = List<Vector>()
  var at = Vector(rng.float() * cloth.width, rng.float() * cloth.height)
  for _ in 0..size {
    next = at + Vector(rng.normal(), rng.normal()) * stride
    at = Vector(next.x.clamp(0.0, cloth.width).round(), next.y.clamp(0.0, cloth.height).round())
    figure.push(at)
  }

  figure
}

pub fn strokes_of(lines: [List<Vector>]) -> Strokes {
  var strokes = Strokes()
  for line in lines { strokes.extend(line) }
  strokes
}

// The same corners, with the hand lifted before about one in three, which makes some of them dots.
pub fn broken_up(corners: [Vector], seed: u32) -> Strokes {
  var rng = random.new(seed), strokes = Strokes()
  for corner in corners { strokes.extend([corner], is_apart: rng.below(3) == 0) }
  strokes
}

pub fn plan_of(figure: Strokes) -> Plan { Plan.of(figure) else panic("there's no plan") }

// The plan for a figure of one stroke.
pub fn planned(corners: [Vector]) -> Plan { plan_of(Strokes.one(corners)) }
