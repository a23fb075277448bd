// Where a route puts the chalk on the ball, and where it takes it off.
import ./collision { Obstacle }

// What a cushion does to the ball that hits it. One that dabs leaves a spot, and a clean ball.
pub type Job = plain | wipes | chalks | dabs

// The route's two ends have no cushion, but either may be a dot.
pub data Jobs { starts_on_dot: Bool, cushions: List<Job>, ends_on_dot: Bool }

// A corner's job, by whether the run before it and the run after it are part of its stroke.
table job_between(arrives_in_stroke: Bool, leaves_in_stroke: Bool) -> Job {
  true  | true  => :plain
  true  | false => :wipes
  false | true  => :chalks
  false | false => :dabs
}

// `strokes` has the stroke that each point of the route is from. A dropped corner isn't among them,
// so the nearest one that's left takes over its job.
pub fn Jobs.along(strokes: [Int]) -> Jobs {
  require strokes.size >= 2

  last = strokes.size - 1
  Jobs {
    starts_on_dot: strokes[0] != strokes[1],
    cushions: List.filled_by(last - 1, i => {
      job_between(strokes[i] == strokes[i + 1], strokes[i + 1] == strokes[i + 2])
    }),
    ends_on_dot: strokes[last - 1] != strokes[last],
  }
}

pub fn Jobs.of(self, obstacle: Obstacle) -> Job {
  claim result == if obstacle is :cushion(index) { @cushions[index] } else { Job.plain }

  match obstacle {
    :cushion(index) => @cushions[index]
    :rail | :pocket => :plain
  }
}

expect Jobs.along([0, 0, 0, 1, 2, 2])
  == Jobs { starts_on_dot: false, cushions: [:plain, :wipes, :dabs, :chalks], ends_on_dot: false }

expect Jobs.along([0, 3]) == Jobs { starts_on_dot: true, cushions: [], ends_on_dot: true }
