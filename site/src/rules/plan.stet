// The cushions for a figure, and the shot that traces it.
import ./collision { Ball }
import ./cushion { Cushion }
import ./fitting { fit_cushions }
import ./routing { place_corners }
import ./segment { runs_through }
import ./shot { Setup, roll }
import ./vector { Vector }
import ./verdict { is_as_planned, judge }

// A corner of the figure, and where the route has it. `placed` is none if it was dropped.
pub data Corner { drawn: Vector, placed: Vector? }

pub type Fate = kept | moved | dropped

pub fn Corner.fate(self) -> Fate {
  claim (result is :dropped) == (@placed is none)
  claim (result is :kept) == (@placed == some(@drawn))

  at = @placed else return :dropped
  if at == @drawn { :kept } else { :moved }
}

// `route` is where the ball should start, turn and stop.
pub type Plan {
  pub readonly corners: List<Corner>,
  pub readonly route: List<Vector>,
  pub readonly cushions: List<Cushion>,
  pub readonly setup: Setup,
}
  // The route has every corner that isn't marked as dropped, in order, and nothing else.
  claim identical(@route, @corners.filter_map(corner => corner.placed))
  // There's a cushion for each turn, and those are the cushions that the ball meets.
  claim @cushions.size == @route.size - 2
  claim identical(@setup.cushions, @cushions.map(cushion => cushion.spine()))
  // Until something is bumped, the ball hits every cushion in order, and nothing else.
  claim is_as_planned(roll(@setup).contacts, @cushions.size)

// This is none if the figure is too small to have a run.
pub fn Plan.of(figure: [Vector]) -> Plan? {
  // No corner goes missing without a trace.
  claim if result is some(plan) {
    plan.corners.size == figure.size
      and every i in 0..figure.size { identical(plan.corners[i].drawn, figure[i]) }
  }

  places = place_corners(figure)
  corners = List.filled_by(figure.size, i => Corner { drawn: figure[i], placed: places[i] })
  route = corners.filter_map(corner => corner.placed)
  if route.size < 2 { return none }

  cushions = fit_cushions(route)
  setup = line_up(route, cushions)

  // The planner works by geometry, and the ball has the last word.
  if judge(roll(setup).contacts, cushions.size) is not :complete { return none }
  Plan { corners, route, cushions, setup }
}

fn line_up(route: [Vector], cushions: [Cushion]) -> Setup {
  runs = runs_through(route)
  Setup {
    cushions: cushions.map(cushion => cushion.spine()),
    ball: Ball { at: route[0], heading: runs[0].direction() },
    range: runs.sum(run => run.length()),
  }
}
