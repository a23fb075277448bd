// Reduces a scribble to straight runs.
import ./segment { Segment }
import ./vector { Vector }

// No run strays further than this from the part of the scribble that it stands for.
const tolerance = 8.0

// The corners are points of the scribble, in the order drawn, and they include both ends.
pub spec fn are_corners(scribble: [Vector], indexes: [Int]) -> Bool {
  (every index in indexes { 0 <= index < scribble.size })
    and (every i in 1..indexes.size { indexes[i - 1] < indexes[i] })
    and (scribble.size == 0 or (indexes.first() == 0 and indexes.last() == scribble.size - 1))
}

// Each point between two corners is close to the run that joins them.
pub spec fn stays_close(scribble: [Vector], indexes: [Int]) -> Bool {
  every i in 1..indexes.size { is_close(scribble, indexes[i - 1], indexes[i]) }
}

spec fn is_close(scribble: [Vector], from: Int, to: Int) -> Bool {
  0 <= from < to < scribble.size and every between in from + 1..to {
    Segment(scribble[from], scribble[to]).distance_to(scribble[between]) <= 8.0
  }
}

// So no part of what was drawn is lost.
pub proof fn nothing_is_lost(scribble: [Vector], indexes: [Int]) {
  require are_corners(scribble, indexes), stays_close(scribble, indexes)

  spec corners = indexes.map(i => scribble[i])
  claim every point in scribble { is_covered(corners, point) }

  // A point is either the next corner, or on the way to it.
  prove every at in 0..scribble.size { is_covered(corners, scribble[at]) } by {
    if indexes.find_where(index => index >= at) is some(next) {
      prove if indexes[next] == at {
        identical(corners[next], scribble[at])
      } else {
        next > 0 and Segment(corners[next - 1], corners[next]).distance_to(scribble[at]) <= 8.0
      }
    }
  }
}

spec fn is_covered(corners: [Vector], point: Vector) -> Bool {
  (any corner in corners { identical(corner, point) }) or any i in 1..corners.size {
    Segment(corners[i - 1], corners[i]).distance_to(point) <= 8.0
  }
}

// The same corners, with more wherever the scribble strays from a run.
pub fn refine(scribble: [Vector], indexes: [Int]) -> List<Int> {
  proved require are_corners(scribble, indexes)
  claim are_corners(scribble, result)
    and stays_close(scribble, result)
    and result.size <= scribble.size
  claim every index in indexes { result.has(index) }
  claim every index in result {
    indexes.has(index) or is_on_stray_run(scribble, indexes, index)
  }

  var refined = List<Int>()
  for i, to in indexes {
    invariant refined.last() == indexes[..i].last() and refined.first() == indexes[..i].first()
    invariant refined.size <= (refined.last() else -1) + 1

    if i == 0 or can_join(scribble, indexes[i - 1], to) {
      refined.push(to)
    } else {
      refined.extend(corners_after(scribble, indexes[i - 1], to))
    }
  }

  refined
}

pub spec fn is_on_stray_run(scribble: [Vector], indexes: [Int], index: Int) -> Bool {
  any i in 1..indexes.size {
    indexes[i - 1] < index < indexes[i] and not is_close(scribble, indexes[i - 1], indexes[i])
  }
}

// The indexes of the corners that come after `from`, when the stretch from there to `to` is reduced
// by itself.
pub fn corners_after(scribble: [Vector], from: Int, to: Int) -> List<Int> {
  require 0 <= from <= to < scribble.size
  claim every index in result { from < index <= to }
  claim (result.last() else from) == to and result.size <= to - from
  claim every i, index in result {
    is_close(scribble, if i == 0 { from } else { result[i - 1] }, index)
  }

  corner_indexes(scribble[from..to + 1])[1..].map(index => from + index)
}

// Takes out the point that matters least, again and again, until every one that's left matters.
pub fn corner_indexes(scribble: [Vector]) -> List<Int> {
  claim are_corners(scribble, result) and stays_close(scribble, result)

  var indexes = List.filled_by(scribble.size, i => i)
  var costs = List.filled_by(indexes.size, i => removal_cost(scribble, indexes, i))
  while indexes.size > 2 {
    at = cheapest_inner(costs)
    if not can_join(scribble, indexes[at - 1], indexes[at + 1]) { break }
    _ = indexes.remove(at)
    _ = costs.remove(at)
    costs[at - 1] = removal_cost(scribble, indexes, at - 1)
    costs[at] = removal_cost(scribble, indexes, at)
  }

  indexes
}

// Whether one straight run can stand for the scribble from one index to another.
fn can_join(scribble: [Vector], from: Int, to: Int) -> Bool {
  claim result == is_close(scribble, from, to)

  if not (0 <= from < to < scribble.size) { return false }
  run = Segment(scribble[from], scribble[to])
  scribble[from + 1..to].all(point => run.distance_to(point) <= tolerance)
}

// How far the scribble would be from the run that's left if this point were taken out.
fn removal_cost(scribble: [Vector], indexes: [Int], at: Int) -> F64 {
  if at == 0 or at == indexes.size - 1 { return F64.infinity() }
  (from, to) = (indexes[at - 1], indexes[at + 1])
  run = Segment(scribble[from], scribble[to])
  var furthest = 0.0
  for point in scribble[from + 1..to] { furthest = max(furthest, run.distance_to(point)) }
  furthest
}

// The position of the lowest cost, leaving out the first and the last.
fn cheapest_inner(costs: [F64]) -> Int {
  var cheapest = 1
  for at in 2..costs.size - 1 {
    if costs[at] < costs[cheapest] { cheapest = at }
  }

  cheapest
}
