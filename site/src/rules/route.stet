// A route that's still being planned, and the clashes that stand in its way.
import ./cushion { Cushion, blocks, overlap }
import ./segment { Segment }
import ./vector { Vector }

const most_cushions = 100

// The ball's start and its end are stops too, and have no cushion.
pub const most_stops: Int = most_cushions + 2

const shortest_run = 10.0

// The cosine of five degrees. A ball that turns by less would only graze its cushion.
const straightest_turn = 0.9962

// A place where the ball starts, turns or stops. `corner` is its index in the drawn figure, and
// `stub` is the shortest cushion that would do there, which the two ends don't have.
pub data Stop { corner: Int, at: Vector, stub: Segment? = none }

// Something that would spoil the shot, and the stops that could move to mend it.
pub data Clash { suspects: List<Int> }

pub type Route { pub readonly stops: List<Stop> }

pub fn Route.through(points: [Vector]) -> Route {
  var route = Route { stops: [] }
  for corner, at in points { route.insert(corner, corner, at) }
  route
}

// The index of a corner's stop, or none if the corner has been dropped.
pub fn Route.index_of(self, corner: Int) -> Int? {
  index = @stops_before(corner)
  if @stops.get(index)?.corner == corner { index } else { none }
}

fn Route.stops_before(self, corner: Int) -> Int { @stops.partition_point(it => it.corner < corner) }

pub fn Route.move(edit self, index: Int, to: Vector) {
  @stops[index].at = to
  @aim_around(index)
}

pub fn Route.insert(edit self, index: Int, corner: Int, at: Vector) {
  @stops.insert(index, Stop { corner, at })
  @aim_around(index)
}

pub fn Route.remove(edit self, index: Int) {
  _ = @stops.remove(index)
  @aim_around(index)
}

// What a search makes of the place where it has put a stop.
pub type Choice = stay | try_next | go_back

// Moves a stop to each place in turn, until `choose` has it stay, and returns whether it did. If
// not, the stop goes back to where it was. `choose` is given the route and the stop's index.
pub fn Route.try_moving(
  edit self,
  index: Int,
  places: [Vector],
  choose: fn(edit Route, Int) -> Choice,
) -> Bool {
  current = copy @stops[index].at
  for place in places {
    @move(index, place)
    match choose(edit self, index) {
      :stay => return true
      :try_next => continue
      :go_back => break
    }
  }

  @move(index, current)
  false
}

// The same for a dropped corner, which is dropped again unless it stays.
pub fn Route.try_adding(
  edit self,
  corner: Int,
  places: [Vector],
  choose: fn(edit Route, Int) -> Choice,
) -> Bool {
  index = @stops_before(corner)
  @insert(index, corner, places[0])
  has_stayed = @try_moving(index, places, choose)
  if not has_stayed { @remove(index) }
  has_stayed
}

pub fn Route.has_spare_cushion(self) -> Bool { @stops.size < most_stops }

// A cushion's angle depends on the stops to each side, so one change turns three of them.
fn Route.aim_around(edit self, changed: Int) {
  for i in max(changed - 1, 0)..min(changed + 2, @stops.size) {
    @stops[i].stub = if 0 < i < @stops.size - 1 {
      Cushion.stub(@stops[i - 1].at, @stops[i].at, @stops[i + 1].at).spine()
    } else {
      none
    }
  }
}

pub fn Route.first_clash(self) -> Clash? { @clashes(0, @stops.size - 1, 1).first() }

// How many clashes depend on where one stop is. It stops counting soon after `enough`.
pub fn Route.clashes_around(self, index: Int, enough: Int = Int.max_value()) -> Int {
  @clashes_depending_on(index, enough).size
}

pub fn Route.is_clear_around(self, index: Int) -> Bool { @clashes_around(index, enough: 1) == 0 }

// The other stops that are suspects in every clash around one, and so might mend them all.
pub fn Route.in_way_of(self, index: Int) -> List<Int> {
  clashes = @clashes_depending_on(index, Int.max_value())
  first = clashes.first() else return []
  first.suspects.filter(stop => stop != index and clashes.all(clash => clash.suspects.has(stop)))
}

// Where a stop is decides its two runs, its own cushion and those of its neighbors.
fn Route.clashes_depending_on(self, index: Int, enough: Int) -> List<Clash> {
  @clashes(max(index - 1, 0), min(index + 1, @stops.size - 1), enough)
}

// The clashes of the stops from `first` to `last`, and of the runs between them, each listed once.
fn Route.clashes(self, first: Int, last: Int, enough: Int) -> List<Clash> {
  var found = List<Clash>()
  for run in first..last {
    if @run(run).length() < shortest_run { found.push(Clash { suspects: [run, run + 1] }) }
  }

  for index in first..=last {
    if found.size >= enough { return found }
    if @is_too_straight(index) { found.push(Clash { suspects: [index] }) }
    @add_blocked_runs(edit found, index, 0, @stops.size - 1)
    @add_overlaps(edit found, index, first)
  }

  for index in 0..@stops.size {
    if found.size >= enough { return found }
    if index < first or index > last { @add_blocked_runs(edit found, index, first, last) }
  }

  found
}

fn Route.run(self, from: Int) -> Segment { Segment(@stops[from].at, @stops[from + 1].at) }

fn Route.is_too_straight(self, index: Int) -> Bool {
  0 < index < @stops.size - 1
    and @run(index - 1).direction().dot(@run(index).direction()) > straightest_turn
}

fn Route.add_blocked_runs(self, edit found: List<Clash>, index: Int, first: Int, last: Int) {
  stub = @stops[index].stub else return
  for run in first..last {
    if run != index - 1 and run != index and blocks(stub, @run(run)) {
      found.push(Clash { suspects: [index, run, run + 1] })
    }
  }
}

// The stops from `first` up to this one have had their turn, and have listed their own overlaps.
fn Route.add_overlaps(self, edit found: List<Clash>, index: Int, first: Int) {
  stub = @stops[index].stub else return
  for other, stop in @stops {
    if not (first <= other <= index) and stop.stub is some(spine) and overlap(stub, spine) {
      found.push(Clash { suspects: [index, other] })
    }
  }
}
