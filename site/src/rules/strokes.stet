// Points in the order that they were drawn, with the places where the hand was lifted.
import ./vector { Vector }

// `numbers` has the stroke that each point is from. A stroke of one point is a dot.
pub type Strokes { pub readonly points: List<Vector>, pub readonly numbers: List<Int> }
  claim @numbers.size == @points.size
  // The strokes are numbered from zero, and none is empty.
  claim @numbers.is_empty() or @numbers[0] == 0
  claim every i in 1..@numbers.size { 0 <= @numbers[i] - @numbers[i - 1] <= 1 }

pub fn Strokes.new() -> Strokes { Strokes { points: [], numbers: [] } }

pub fn Strokes.one(points: [Vector]) -> Strokes {
  Strokes { points, numbers: List.filled(points.size, 0) }
}

pub fn Strokes.is_empty(self) -> Bool { @points.is_empty() }

pub fn Strokes.count(self) -> Int { (@numbers.last() else -1) + 1 }

// Whether the hand was lifted on its way to this point from the one before.
pub fn Strokes.lifts_before(self, index: Int) -> Bool {
  index > 0 and @numbers[index] != @numbers[index - 1]
}

// Adds points as a stroke of their own, or else to the last one.
pub fn Strokes.extend(edit self, points: [Vector], is_apart: Bool = true) {
  number = if is_apart or @is_empty() { @count() } else { @count() - 1 }
  @points.extend(points)
  @numbers.grow_by(points.size, number)
}

// The same strokes, with each point in a new place.
pub fn Strokes.moved_to(self, places: [Vector]) -> Strokes {
  require places.size == @points.size

  Strokes { points: places, numbers: @numbers }
}

// Whether some indexes pass over only the insides of strokes, so that they have each one's ends.
pub spec fn Strokes.has_ends_among(self, indexes: [Int]) -> Bool {
  every i in 1..indexes.size {
    0 <= indexes[i - 1] < indexes[i] < @numbers.size
      and every between in indexes[i - 1] + 1..indexes[i] {
        @numbers[indexes[i - 1]] == @numbers[between] and @numbers[between] == @numbers[indexes[i]]
      }
  }
}

// The same strokes, with just some of their points.
pub fn Strokes.only(self, indexes: [Int]) -> Strokes {
  proved require @has_ends_among(indexes) and (indexes.is_empty() or indexes[0] == 0)

  Strokes { points: indexes.map(i => @points[i]), numbers: indexes.map(i => @numbers[i]) }
}

// Each stroke's points.
pub fn Strokes.lines(self) -> List<List<Vector>> {
  var lines = List.filled(@count(), List<Vector>())
  for i, point in @points { lines[@numbers[i]].push(point) }
  lines
}

test "points begin a stroke, or go on with the last" {
  (a, b, c, d) = (Vector(1, 1), Vector(2, 2), Vector(3, 3), Vector(4, 4))
  var strokes = Strokes()
  expect strokes.lines() == []
  strokes.extend([a], is_apart: each(true, false))
  strokes.extend([b], is_apart: false)
  expect strokes == Strokes.one([a, b])
  strokes.extend([])
  strokes.extend([c])
  strokes.extend([d, a])
  expect strokes.lines() == [[a, b], [c], [d, a]] and strokes.count() == 3
}
