// All that's been drawn, a stroke at a time.
import ./enlargement { Enlargement }
import ./reduction {
  are_corners, corner_indexes, corners_after, is_on_stray_run, refine, stays_close,
}
import ./scribble { Scribble, most_points }
import ./strokes { Strokes }
import ./vector { Vector }

// A stroke that begins this close to where the last one ended continues it.
const widest_join = 8.0

// `figure` has the ends of each of the scribble's strokes, and the corners between them. `indexes`
// says where each one is in the scribble.
pub type Drawing {
  pub readonly scribble: Strokes,
  pub readonly figure: Strokes,
  indexes: List<Int>,
}
  claim are_corners(@scribble.points, @indexes) and @scribble.has_ends_among(@indexes)
  claim @indexes.size == @figure.points.size and every i, index in @indexes {
    identical(@figure.points[i], @scribble.points[index])
      and @figure.numbers[i] == @scribble.numbers[index]
  }
  // However a drawing was made, every point of its scribble is within 8 units of its run.
  claim stays_close(@scribble.points, @indexes)
  // The limit is for all the strokes together, so a figure is never too long for its link.
  claim @figure.points.size <= @scribble.points.size <= 2000

pub fn Drawing.new() -> Drawing {
  Drawing { scribble: Strokes(), figure: Strokes(), indexes: [] }
}

pub fn Drawing.of(stroke: Scribble) -> Drawing { Drawing().plus(stroke) }

// A link's corners aren't reduced again, so that a friend gets the same cushions.
pub fn Drawing.through(figure: Strokes) -> Drawing {
  require figure.points.size <= most_points

  Drawing { scribble: figure, figure, indexes: List.filled_by(figure.points.size, i => i) }
}

// The scribble as it would be with one more stroke. This is quick, so it can follow the hand.
pub fn Drawing.sketch(self, stroke: Scribble) -> Strokes {
  var scribble = @scribble
  scribble.extend(@new_points(stroke), is_apart: not @is_continued_by(stroke))
  scribble
}

pub fn Drawing.plus(self, stroke: Scribble) -> Drawing {
  // The earlier corners stay as they were, each in its own stroke.
  spec earlier = @figure.points.size
  claim result.figure.points.size >= earlier
    and identical(result.figure.points[..earlier], @figure.points)
    and result.figure.numbers[..earlier] == @figure.numbers

  // The new corners are all of one stroke, which is the last one just if it began near its end.
  spec is_continued = @figure.points.last() is some(end)
    and stroke.points.first() is some(start)
    and end.distance_to(start) <= 8.0
  claim every i in earlier..result.figure.points.size {
    result.figure.numbers[i] == if is_continued { @figure.count() - 1 } else { @figure.count() }
  }

  // While there's chalk enough, a stroke that's apart is a dot where it began, or is reduced alone.
  claim if not is_continued and 0 < stroke.points.size <= 2000 - @scribble.points.size {
    identical(
      result.figure.points[earlier..],
      if stroke.is_dot {
        stroke.points[..1]
      } else {
        corner_indexes(stroke.points).map(i => stroke.points[i])[..]
      },
    )
  }

  scribble = @sketch(stroke)
  (first_new, last) = (@scribble.points.size, scribble.points.size - 1)
  if last < first_new { return self }

  indexes = if @is_continued_by(stroke) {
    @indexes + corners_after(scribble.points, first_new - 1, last)
  } else {
    @indexes + [first_new] + corners_after(scribble.points, first_new, last)
  }

  Drawing { scribble, figure: scribble.only(indexes), indexes }
}

pub fn Drawing.can_be_enlarged(self) -> Bool { Enlargement.to_fill(@scribble.points) is not none }

// The drawing as it would be if it filled the table, or none if it can't be enlarged.
pub fn Drawing.enlarged(self) -> Drawing? {
  spec filling = Enlargement.to_fill(@scribble.points)
  claim (result is none) == (filling is none)

  // Every point of the scribble is enlarged, and is still in its own stroke and in order.
  claim if result is some(large) and filling is some(it) {
    identical(large.scribble.points, @scribble.points.map(point => it.apply(point)))
      and large.scribble.numbers == @scribble.numbers
  }

  // Each corner is still one, and a run only gains corners if the scribble now strays from it.
  claim if result is some(large) {
    (every index in @indexes { large.indexes.has(index) }) and every index in large.indexes {
      @indexes.has(index) or is_on_stray_run(large.scribble.points, @indexes, index)
    }
  }

  // No corner is sent near a rail, let alone off the cloth, where a link couldn't hold it.
  claim if result is some(large) {
    every corner in large.figure.points { 50.0 <= corner.x <= 950.0 and 50.0 <= corner.y <= 490.0 }
  }

  enlargement = try Enlargement.to_fill(@scribble.points)
  scribble = @scribble.moved_to(@scribble.points.map(point => enlargement.apply(point)))
  indexes = refine(scribble.points, @indexes)
  Drawing { scribble, figure: scribble.only(indexes), indexes }
}

fn Drawing.is_continued_by(self, stroke: Scribble) -> Bool {
  end = @figure.points.last() else return false
  start = stroke.points.first() else return false
  end.distance_to(start) <= widest_join
}

// The points that a stroke adds, as far as the chalk lasts. If it continues the last stroke, that
// one's end stands in for its first point.
fn Drawing.new_points(self, stroke: Scribble) -> List<Vector> {
  from = if @is_continued_by(stroke) { 1 } else { 0 }
  to = if stroke.is_dot { min(stroke.points.size, 1) } else { stroke.points.size }
  stroke.points[from..min(to, from + most_points - @scribble.points.size)]
}
