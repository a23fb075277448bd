// Reduces a scribble to straight runs.
import ./segment { Segment }
import ./vector { Vector }

// No run strays further than this from the part of the scribble that it stands for.
pub const tolerance = 8.0

// The scribble's two ends, and the corners between them.
pub fn reduce(scribble: [Vector]) -> List<Vector> {
  // The corners are points of the scribble, in the order drawn, and they include both ends.
  spec kept = corner_indexes(scribble)
  claim result.size == kept.size
  claim every i, index in kept {
    0 <= index < scribble.size and identical(result[i], scribble[index])
  }

  claim identical(result.first(), scribble.first()) and identical(result.last(), scribble.last())

  // Each point between two corners is close to the run that joins them.
  claim every i in 1..result.size {
    every between in kept[i - 1] + 1..kept[i] {
      Segment(result[i - 1], result[i]).distance_to(scribble[between]) <= 8.0
    }
  }

  // So no part of what was drawn is lost.
  claim every point in scribble { is_covered(result, point) }

  indexes = corner_indexes(scribble)
  corners = indexes.map(i => scribble[i])

  // A point is either the next corner, or on the way to it.
  prove every at in 0..scribble.size { is_covered(corners, scribble[at]) } by {
    if indexes.find_where(index => index >= at) is some(next) {
      prove if indexes[next] == at {
        identical(corners[next], scribble[at])
      } else {
        next > 0 and Segment(corners[next - 1], corners[next]).distance_to(scribble[at]) <= 8.0
      }
    }
  }

  corners
}

spec fn is_covered(corners: [Vector], point: Vector) -> Bool {
  (any corner in corners { identical(corner, point) }) or any i in 1..corners.size {
    Segment(corners[i - 1], corners[i]).distance_to(point) <= 8.0
  }
}

// Takes out the point that matters least, again and again, until every one that's left matters.
fn corner_indexes(scribble: [Vector]) -> List<Int> {
  claim if scribble.size > 0 { result.first() == 0 and result.last() == scribble.size - 1 }
  claim every i in 1..result.size { result[i - 1] < result[i] }
  claim every i in 1..result.size { can_join(scribble, result[i - 1], result[i]) }

  var kept = List.filled_by(scribble.size, i => i)
  var costs = List.filled_by(kept.size, i => removal_cost(scribble, kept, i))
  while kept.size > 2 {
    at = cheapest_inner(costs)
    if not can_join(scribble, kept[at - 1], kept[at + 1]) { break }
    _ = kept.remove(at)
    _ = costs.remove(at)
    costs[at - 1] = removal_cost(scribble, kept, at - 1)
    costs[at] = removal_cost(scribble, kept, at)
  }

  kept
}

// Whether one straight run can stand for the scribble from one index to another.
fn can_join(scribble: [Vector], from: Int, to: Int) -> Bool {
  if not (0 <= from < to < scribble.size) { return false }
  run = Segment(scribble[from], scribble[to])
  scribble[from + 1..to].all(point => run.distance_to(point) <= tolerance)
}

// How far the scribble would be from the run that's left if this point were taken out.
fn removal_cost(scribble: [Vector], kept: [Int], at: Int) -> F64 {
  if at == 0 or at == kept.size - 1 { return F64.infinity() }
  (from, to) = (kept[at - 1], kept[at + 1])
  run = Segment(scribble[from], scribble[to])
  var furthest = 0.0
  for point in scribble[from + 1..to] { furthest = max(furthest, run.distance_to(point)) }
  furthest
}

// The position of the lowest cost, leaving out the first and the last.
fn cheapest_inner(costs: [F64]) -> Int {
  var cheapest = 1
  for at in 2..costs.size - 1 {
    if costs[at] < costs[cheapest] { cheapest = at }
  }

  cheapest
}
