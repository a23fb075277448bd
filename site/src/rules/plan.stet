// The cushions for a figure, and the shot that traces it.
import ./collision { Ball }
import ./cushion { Cushion }
import ./fitting { fit_cushions }
import ./jobs { Jobs }
import ./routing { place_corners }
import ./segment { runs_through }
import ./shot { Setup, Shot, roll }
import ./strokes { Strokes }
import ./trail { Trail }
import ./vector { Vector }
import ./verdict { is_as_planned, judge }

// The ball may miss a corner by this much, which is for rounding and is too little to see.
const most_drift = 0.01

// A corner of the figure, the stroke that it's from, and where the route has it. `placed` is none
// if it was dropped.
pub data Corner { drawn: Vector, stroke: Int, placed: Vector? }

pub type Fate = kept | moved | dropped

pub fn Corner.fate(self) -> Fate {
  claim (result is :dropped) == (@placed is none)
  claim (result is :kept) == (@placed == some(@drawn))

  at = @placed else return :dropped
  if at == @drawn { :kept } else { :moved }
}

// `route` is where the ball should start, turn and stop.
pub type Plan {
  pub readonly corners: List<Corner>,
  pub readonly route: List<Vector>,
  pub readonly cushions: List<Cushion>,
  pub readonly jobs: Jobs,
  pub readonly setup: Setup,
}
  // The route has every corner that isn't marked as dropped, in order, and nothing else.
  claim identical(@route, @corners.filter_map(corner => corner.placed))
  // There's a cushion for each turn, and those are the cushions that the ball meets.
  claim @cushions.size == @route.size - 2
  claim identical(@cushions, fit_cushions(@route))
  claim identical(@setup.cushions, @cushions.map(cushion => cushion.spine()))
  // Until something is bumped, the ball hits every cushion in order, and nothing else.
  claim is_as_planned(roll(@setup).contacts, @cushions.size)
  // The ball is aimed along the first run, and is hit just hard enough to finish the last.
  claim identical(@setup.ball, Ball { at: @route[0], heading: (@route[1] - @route[0]).unit() })
  claim identical(@setup.range, runs_through(@route).sum(run => run.length()))
  // The path that it takes is the route, point for point.
  claim is_traced(@route, finished_path(@setup), 0.01)
  // So no corner is missing from the path without a mark to say so.
  claim has_kept_corners(@corners, finished_path(@setup))
  // The cushions' jobs go by the corners that are left.
  claim identical(@jobs, Jobs.along(strokes_left(@corners)))

// The stroke that each point of the route is from.
fn strokes_left(corners: [Corner]) -> List<Int> {
  corners.filter(corner => corner.placed is not none).map(corner => corner.stroke)
}

// With nothing bumped, a run has chalk exactly when both its ends are from the same stroke.
pub proof fn chalk_follows_strokes(plan: Plan) {
  spec left = plan.corners.filter(corner => corner.placed is not none)
  claim left.size == plan.route.size
  claim every i, corner in left { identical(corner.placed, some(plan.route[i])) }
  claim if roll(plan.setup) returns shot {
    if Trail.of(shot, plan.jobs, shot.rest.rolled) returns trail {
      trail.is_chalked.size == left.size - 1 and every run, is_chalked in trail.is_chalked {
        is_chalked == (left[run].stroke == left[run + 1].stroke)
      }
    }
  }

  route_has_those_left(plan.corners)
}

proof fn route_has_those_left(corners: [Corner]) {
  spec left = corners.filter(corner => corner.placed is not none)
  spec route = corners.filter_map(corner => corner.placed)
  claim left.size == route.size
  claim every i, corner in left { identical(corner.placed, some(route[i])) }

  if corners.size > 0 { route_has_those_left(corners[..corners.size - 1]) }
}

spec fn finished_path(setup: Setup) -> [Vector] {
  shot = roll(setup)
  shot.path(shot.rest.rolled)
}

spec fn is_traced(route: [Vector], path: [Vector], within: F64) -> Bool {
  path.size == route.size and every i in 0..route.size { path[i].distance_to(route[i]) <= within }
}

spec fn has_kept_corners(corners: [Corner], path: [Vector]) -> Bool {
  every corner in corners {
    if corner.fate() is :kept {
      any point in path { point.distance_to(corner.drawn) <= 0.01 }
    }
  }
}

proof fn tracing_keeps_corners(corners: [Corner], route: [Vector], path: [Vector]) {
  require identical(route, corners.filter_map(corner => corner.placed)),
    is_traced(route, path, 0.01)
  claim has_kept_corners(corners, path)

  prove every corner in corners {
    if corner.fate() is :kept {
      any point in path { point.distance_to(corner.drawn) <= 0.01 }
    }
  } by {
    prove route.has(corner.drawn)
    if route.find(corner.drawn) is some(i) {
      prove path[i].distance_to(route[i]) <= 0.01
      prove path[i].distance_to(corner.drawn) <= 0.01
    }
  }
}

pub fn Plan.of(figure: Strokes) -> Plan? {
  // A figure is only refused if it has no run at all.
  claim (result is none) == (figure.points.size < 2)

  // No corner goes missing without a trace.
  claim if result is some(plan) {
    plan.corners.size == figure.points.size and every i, corner in plan.corners {
      identical(corner.drawn, figure.points[i]) and corner.stroke == figure.numbers[i]
    }
  }

  if figure.points.size < 2 { return none }
  places = place_corners(figure)
  corners = List.filled_by(figure.points.size, i => {
    Corner { drawn: figure.points[i], stroke: figure.numbers[i], placed: places[i] }
  })

  route = corners.filter_map(corner => corner.placed)
  cushions = fit_cushions(route)
  setup = line_up(route, cushions)

  // The planner works by geometry, and the ball has the last word.
  shot = roll(setup)
  if judge(shot.contacts, cushions.size) is not :complete or not follows(shot, route) {
    panic("a route with no clashes is always traced")
  }

  proof tracing_keeps_corners(corners, route, shot.path(shot.rest.rolled))
  Plan { corners, route, cushions, jobs: Jobs.along(strokes_left(corners)), setup }
}

// The right contacts aren't enough, since a ball could make them all and still miss a corner.
pub fn follows(shot: Shot, route: [Vector], within: F64 = most_drift) -> Bool {
  claim result == is_traced(route, shot.path(shot.rest.rolled), within)

  path = shot.path(shot.rest.rolled)
  path.size == route.size and every i in 0..route.size { path[i].distance_to(route[i]) <= within }
}

fn line_up(route: [Vector], cushions: [Cushion]) -> Setup {
  runs = runs_through(route)
  Setup {
    cushions: cushions.map(cushion => cushion.spine()),
    ball: Ball { at: route[0], heading: runs[0].direction() },
    range: runs.sum(run => run.length()),
  }
}
