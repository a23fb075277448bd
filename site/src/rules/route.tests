import random
import ./segment { runs_through }

fn route(points: [(Int, Int)]) -> Route {
  Route.through(points.map(((x, y)) => Vector(F64(x), F64(y))))
}

test "a route may cross itself, and double back" {
  expect route([(100, 100), (400, 400), (400, 100), (100, 400)]).first_clash() is none
  expect route([(100, 100), (400, 100), (200, 100)]).first_clash() is none
}

test "a cushion clashes with another run that passes through it" {
  // The last run passes ten to the right of the first corner, just where its cushion is.
  blocked = route([(100, 200), (300, 200), (100, 250), (310, 400), (310, 50)])
  expect blocked.first_clash()?.suspects == [1, 3, 4]
  expect List.filled_by(5, i => blocked.clashes_around(i)) == [1, 1, 1, 1, 1]
}

test "two cushions clash if they'd stand in the same place" {
  back_to_back =
    route([(100, 190), (300, 200), (100, 210), (400, 500), (500, 210), (325, 200), (500, 190)])
  expect back_to_back.first_clash()?.suspects == [1, 5]
  expect back_to_back.clashes_around(1) == 1 and back_to_back.clashes_around(3) == 0
}

test "a run that's too short, or a turn that's too slight, is a clash" {
  expect route([(100, 100), (105, 100)]).first_clash()?.suspects == [0, 1]
  expect route([(100, 100), (300, 105), (500, 100)]).first_clash()?.suspects == [1]
}

test "moving or removing a stop aims its neighbors' cushions again" {
  var changed = route([(100, 100), (400, 100), (400, 400), (100, 400), (50, 200)])
  changed.move(2, Vector(500, 300))
  changed.remove(4)
  changed.remove(0)
  fresh = route([(400, 100), (500, 300), (100, 400)])
  expect changed.stops.map(stop => stop.stub) == fresh.stops.map(stop => stop.stub)
}

// A slow model, which aims every cushion afresh and tries every pair.
fn has_clash(line: [Vector]) -> Bool {
  runs = runs_through(line)
  stubs = List.filled_by(max(line.size - 2, 0), i => {
    Cushion.stub(line[i], line[i + 1], line[i + 2]).spine()
  })

  if runs.any(run => run.length() < 10.0) { return true }
  for i, stub in stubs {
    if runs[i].direction().dot(runs[i + 1].direction()) > 0.9962 { return true }
    if stubs[..i].any(other => other.is_within(8.5, stub)) { return true }
    if (runs[..i] + runs[i + 2..]).any(run => stub.is_within(12, run)) { return true }
  }

  false
}

test "after any change, a route has a clash just when a slow search finds one" (seed: u32) {
  var rng = random.new(seed), line = List<Vector>(), changed = Route.through([])
  for _ in 0..30 {
    at = Vector(rng.float(), rng.float()) * 200.0
    was_clear = not has_clash(line)
    index = rng.below(line.size + 1)
    if index < line.size and not was_clear and rng.below(3) > 0 {
      changed.remove(index)
      _ = line.remove(index)
    } else {
      if index < line.size and rng.below(3) == 0 {
        changed.move(index, at)
        line[index] = at
      } else {
        changed.insert(index, 0, at)
        line.insert(index, at)
      }

      // The planner only looks around the stop that it changed, so any new clash has to be there.
      if was_clear {
        expect (changed.clashes_around(index, enough: 1) > 0) == has_clash(line)
      }
    }

    expect (changed.first_clash() is not none) == has_clash(line)
  }
}

test "a stop that's tried in other places stays where it's chosen to, or else goes back" {
  start = route([(100, 100), (400, 100), (100, 300)])
  places = [Vector(500, 100), Vector(600, 100), Vector(700, 100)]
  second_choice = each(Choice.all)
  var changed = copy start, seen = List<Vector>()
  has_stayed = changed.try_moving(1, places, (edit tried, index) => {
    seen.push(tried.stops[index].at)
    if seen.size == 2 { second_choice } else { :try_next }
  })

  expect has_stayed == (second_choice is :stay)
  expect seen == places[..if second_choice is :try_next { 3 } else { 2 }]
  expect changed == if has_stayed { route([(100, 100), (600, 100), (100, 300)]) } else { start }
}

test "a dropped corner comes back between its neighbors, or else is dropped again" {
  whole = route([(100, 100), (400, 100), (400, 400), (100, 400)])
  var changed = copy whole
  changed.remove(1)
  without = copy changed
  expect [0, 1, 2, 3].map(corner => changed.index_of(corner)) == [some(0), none, some(1), some(2)]

  choice = each(Choice.all)
  expect changed.try_adding(1, [Vector(400, 100)], (edit _, _) => choice) == (choice is :stay)
  expect changed == if choice is :stay { whole } else { without }
}
