// Reduces a scribble to straight runs.
import ./segment { Segment }
import ./vector { Vector }

// No run strays further than this from the part of the scribble that it stands for.
pub const tolerance = 8.0

// The corners are points of the scribble, in the order drawn, and they include both ends.
pub spec fn are_corners(scribble: [Vector], kept: [Int]) -> Bool {
  (every index in kept { 0 <= index < scribble.size })
    and (every i in 1..kept.size { kept[i - 1] < kept[i] })
    and (scribble.size == 0 or (kept.first() == 0 and kept.last() == scribble.size - 1))
}

// Each point between two corners is close to the run that joins them.
pub spec fn stays_close(scribble: [Vector], kept: [Int]) -> Bool {
  every i in 1..kept.size { is_close(scribble, kept[i - 1], kept[i]) }
}

spec fn is_close(scribble: [Vector], from: Int, to: Int) -> Bool {
  0 <= from < to < scribble.size and every between in from + 1..to {
    Segment(scribble[from], scribble[to]).distance_to(scribble[between]) <= 8.0
  }
}

// So no part of what was drawn is lost.
pub proof fn nothing_is_lost(scribble: [Vector], kept: [Int]) {
  require are_corners(scribble, kept), stays_close(scribble, kept)

  spec corners = kept.map(i => scribble[i])
  claim every point in scribble { is_covered(corners, point) }

  // A point is either the next corner, or on the way to it.
  prove every at in 0..scribble.size { is_covered(corners, scribble[at]) } by {
    if kept.find_where(index => index >= at) is some(next) {
      prove if kept[next] == at {
        identical(corners[next], scribble[at])
      } else {
        next > 0 and Segment(corners[next - 1], corners[next]).distance_to(scribble[at]) <= 8.0
      }
    }
  }
}

spec fn is_covered(corners: [Vector], point: Vector) -> Bool {
  (any corner in corners { identical(corner, point) }) or any i in 1..corners.size {
    Segment(corners[i - 1], corners[i]).distance_to(point) <= 8.0
  }
}

// The same corners, with more wherever the scribble strays from a run.
pub fn refine(scribble: [Vector], kept: [Int]) -> List<Int> {
  proved require are_corners(scribble, kept)
  claim are_corners(scribble, result)
    and stays_close(scribble, result)
    and result.size <= scribble.size
  claim every index in kept { result.has(index) }
  claim every index in result { kept.has(index) or is_on_stray_run(scribble, kept, index) }

  var refined = List<Int>()
  for i, to in kept {
    invariant refined.last() == kept[..i].last() and refined.first() == kept[..i].first()
    invariant refined.size <= (refined.last() else -1) + 1

    if i == 0 or can_join(scribble, kept[i - 1], to) {
      refined.push(to)
    } else {
      refined.extend(corners_after(scribble, kept[i - 1], to))
    }
  }

  refined
}

pub spec fn is_on_stray_run(scribble: [Vector], kept: [Int], index: Int) -> Bool {
  any i in 1..kept.size {
    kept[i - 1] < index < kept[i] and not is_close(scribble, kept[i - 1], kept[i])
  }
}

// The indexes of the corners that come after `from`, when the stretch from there to `to` is reduced
// by itself.
pub fn corners_after(scribble: [Vector], from: Int, to: Int) -> List<Int> {
  require 0 <= from <= to < scribble.size
  claim every index in result { from < index <= to }
  claim (result.last() else from) == to and result.size <= to - from
  claim every i, index in result {
    is_close(scribble, if i == 0 { from } else { result[i - 1] }, index)
  }

  corner_indexes(scribble[from..to + 1])[1..].map(index => from + index)
}

// Takes out the point that matters least, again and again, until every one that's left matters.
pub fn corner_indexes(scribble: [Vector]) -> List<Int> {
  claim are_corners(scribble, result) and stays_close(scribble, result)

  var kept = List.filled_by(scribble.size, i => i)
  var costs = List.filled_by(kept.size, i => removal_cost(scribble, kept, i))
  while kept.size > 2 {
    at = cheapest_inner(costs)
    if not can_join(scribble, kept[at - 1], kept[at + 1]) { break }
    _ = kept.remove(at)
    _ = costs.remove(at)
    costs[at - 1] = removal_cost(scribble, kept, at - 1)
    costs[at] = removal_cost(scribble, kept, at)
  }

  kept
}

// Whether one straight run can stand for the scribble from one index to another.
fn can_join(scribble: [Vector], from: Int, to: Int) -> Bool {
  claim result == is_close(scribble, from, to)

  if not (0 <= from < to < scribble.size) { return false }
  run = Segment(scribble[from], scribble[to])
  scribble[from + 1..to].all(point => run.distance_to(point) <= tolerance)
}

// How far the scribble would be from the run that's left if this point were taken out.
fn removal_cost(scribble: [Vector], kept: [Int], at: Int) -> F64 {
  if at == 0 or at == kept.size - 1 { return F64.infinity() }
  (from, to) = (kept[at - 1], kept[at + 1])
  run = Segment(scribble[from], scribble[to])
  var furthest = 0.0
  for point in scribble[from + 1..to] { furthest = max(furthest, run.distance_to(point)) }
  furthest
}

// The position of the lowest cost, leaving out the first and the last.
fn cheapest_inner(costs: [F64]) -> Int {
  var cheapest = 1
  for at in 2..costs.size - 1 {
    if costs[at] < costs[cheapest] { cheapest = at }
  }

  cheapest
}
