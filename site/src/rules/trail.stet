// What the ball leaves on the cloth. This goes by what it really hits, and never sees the drawing.
import ./collision { Contact }
import ./jobs { Jobs }
import ./shot { Shot }
import ./vector { Vector }

// `is_chalked` has a place for each run of the path. The ball rolled clean where that's false.
pub type Trail {
  pub readonly path: List<Vector>,
  pub readonly is_chalked: List<Bool>,
  pub readonly spots: List<Vector>,
}
  claim @is_chalked.size == @path.size - 1

// The trail by the time that the ball has rolled this far.
pub fn Trail.of(shot: Shot, jobs: Jobs, rolled: F64) -> Trail {
  spec made = shot.contacts_by(rolled)
  claim identical(result.path, shot.path(rolled)) and result.is_chalked.size == made.size + 1

  // The ball starts chalked unless it's on a dot, and each cushion does its job whenever it's hit.
  claim result.is_chalked[0] == not jobs.starts_on_dot
  claim every i, contact in made {
    result.is_chalked[i + 1] == match jobs.of(contact.obstacle) {
      :plain => result.is_chalked[i]
      :chalks => true
      :wipes | :dabs => false
    }
  }

  // There's a spot for each dab, and one for a dot at either end, unless the ball has yet to stop
  // or has left the cloth.
  claim identical(
    result.spots,
    spot_if(jobs.starts_on_dot, shot.start.at)
      + dabs_among(made, jobs)
      + spot_if(
        jobs.ends_on_dot and rolled >= shot.rest.rolled and not shot.is_pocketed(),
        shot.rest.at,
      ),
  )

  // So the chalk never goes on or off but at a cushion, and no spot is where the ball hasn't been.
  claim every i, contact in made {
    result.is_chalked[i + 1] == result.is_chalked[i] or contact.obstacle is :cushion(_)
  }

  claim every spot in result.spots {
    any point in result.path { identical(point, spot) }
  }

  path = shot.path(rolled)
  var is_chalked: List<Bool> = [not jobs.starts_on_dot], spots = List<Vector>()
  if jobs.starts_on_dot { spots.push(shot.start.at) }
  for i, contact in shot.contacts_by(rolled) {
    invariant identical(
      spots,
      spot_if(jobs.starts_on_dot, shot.start.at) + dabs_among(made[..i], jobs),
    )
    invariant every spot in spots {
      any point in path { identical(point, spot) }
    }

    job = jobs.of(contact.obstacle)
    is_chalked.push(if job is :plain { is_chalked[i] } else { job is :chalks })
    if job is :dabs { spots.push(contact.ball.at) }
  }

  is_at_rest = rolled >= shot.rest.rolled and not shot.is_pocketed()
  if jobs.ends_on_dot and is_at_rest { spots.push(shot.rest.at) }
  Trail { path, is_chalked, spots }
}

spec fn spot_if(is_there: Bool, at: Vector) -> [Vector] {
  if is_there { [at] } else { [] }
}

spec fn dabs_among(contacts: [Contact], jobs: Jobs) -> [Vector] {
  contacts.filter(contact => jobs.of(contact.obstacle) == :dabs).map(contact => contact.ball.at)
}

// The unbroken lines of chalk, and those of the track between them.
pub fn Trail.chalk(self) -> List<List<Vector>> { @lines(true) }
pub fn Trail.track(self) -> List<List<Vector>> { @lines(false) }

fn Trail.lines(self, has_chalk: Bool) -> List<List<Vector>> {
  // They have just the runs of that kind, so no line jumps a gap or cuts a corner.
  claim identical(runs_in(result), runs_where(self, has_chalk, @is_chalked.size))

  var lines = List<List<Vector>>()
  for run, is_chalked in @is_chalked {
    invariant identical(runs_in(lines), runs_where(self, has_chalk, run))
    invariant if run > 0 and @is_chalked[run - 1] == has_chalk {
      lines.size > 0 and identical(lines[lines.size - 1].last(), some(@path[run]))
    }

    if is_chalked != has_chalk { continue }
    if run == 0 or @is_chalked[run - 1] != has_chalk { lines.push([@path[run]]) }
    lines[lines.size - 1].push(@path[run + 1])
  }

  lines
}

spec fn runs_in(lines: [List<Vector>]) -> [(Vector, Vector)] {
  lines.flat_map(line => range_list(1, line.size).map(i => (line[i - 1], line[i])))
}

spec fn runs_where(trail: Trail, has_chalk: Bool, count: Int) -> [(Vector, Vector)] {
  range_list(0, count)
    .filter(run => trail.is_chalked[run] == has_chalk)
    .map(run => (trail.path[run], trail.path[run + 1]))
}
