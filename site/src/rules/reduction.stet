// Reduces a scribble to straight runs.
import ./segment { Segment }
import ./vector { Vector }

// No run strays further than this from the part of the scribble that it stands for.
pub const tolerance = 8.0

// The scribble's two ends, and the corners between them.
pub fn reduce(scribble: [Vector]) -> List<Vector> { corner_indexes(scribble).map(i => scribble[i]) }

// Takes out the point that matters least, again and again, until every one that's left matters.
fn corner_indexes(scribble: [Vector]) -> List<Int> {
  claim if scribble.size > 0 { result.first() == 0 and result.last() == scribble.size - 1 }
  claim every i in 1..result.size { can_join(scribble, result[i - 1], result[i]) }

  var kept = List.filled_by(scribble.size, i => i)
  var costs = List.filled_by(kept.size, i => removal_cost(scribble, kept, i))
  while kept.size > 2 {
    at = cheapest_inner(costs)
    if not can_join(scribble, kept[at - 1], kept[at + 1]) { break }
    _ = kept.remove(at)
    _ = costs.remove(at)
    costs[at - 1] = removal_cost(scribble, kept, at - 1)
    costs[at] = removal_cost(scribble, kept, at)
  }

  kept
}

// Whether one straight run can stand for the scribble from one index to another.
fn can_join(scribble: [Vector], from: Int, to: Int) -> Bool {
  if not (0 <= from < to < scribble.size) { return false }
  run = Segment(scribble[from], scribble[to])
  scribble[from + 1..to].all(point => run.distance_to(point) <= tolerance)
}

// How far the scribble would be from the run that's left if this point were taken out.
fn removal_cost(scribble: [Vector], kept: [Int], at: Int) -> F64 {
  if at == 0 or at == kept.size - 1 { return F64.infinity() }
  (from, to) = (kept[at - 1], kept[at + 1])
  run = Segment(scribble[from], scribble[to])
  var furthest = 0.0
  for point in scribble[from + 1..to] { furthest = max(furthest, run.distance_to(point)) }
  furthest
}

// The position of the lowest cost, leaving out the first and the last.
fn cheapest_inner(costs: [F64]) -> Int {
  var cheapest = 1
  for at in 2..costs.size - 1 {
    if costs[at] < costs[cheapest] { cheapest = at }
  }

  cheapest
}
