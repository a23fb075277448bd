import ./figures { points, strokes_of, tangle }
import ./link

fn scribbled(places: [(Int, Int)]) -> Scribble { Scribble.through(points(places)) }

fn upright() -> Drawing { Drawing.of(scribbled([(300, 150), (302, 300), (300, 400)])) }

// The upright's figure, once a second stroke has been added.
fn after(places: [(Int, Int)]) -> List<List<Vector>> {
  upright().plus(scribbled(places)).figure.lines()
}

test "a stroke that begins within 8 units of the last one's end continues it" {
  expect after([(each(300, 305, 308), 400), (550, 400)])
    == [points([(300, 150), (300, 400), (550, 400)])]
  expect after([(309, 400), (550, 400)])
    == [points([(300, 150), (300, 400)]), points([(309, 400), (550, 400)])]
  expect after([(300, 150), (550, 150)]).size == 2
}

test "a stroke that carries straight on leaves the earlier end as a corner" {
  expect after([(300, 402), (300, 500)]) == [points([(300, 150), (300, 400), (300, 500)])]
}

test "a stroke that never gets more than 8 units from its start is a dot there" {
  expect after([(500, 100)])[1] == [Vector(500, 100)]
  expect after([(500, 100), (508, 100), (492, 100), (500, 108)])[1] == [Vector(500, 100)]
  expect after([(500, 100), (509, 100)])[1].size == 2
  expect after([(500, 100), (540, 100), (500, 100)])[1].size == 3

  // The last step is too short for the scribble to keep, but the hand did get there.
  expect after([(500, 100), (506, 100), (509, 100)])[1].size == 2
}

test "a tap on the last stroke's end adds nothing, and a stroke can go on from a dot" {
  expect upright().plus(scribbled([(305, 400), (312, 400)])) == upright()
  dotted = upright().plus(scribbled([(500, 100), (506, 100)]))
  expect dotted.plus(scribbled([(494, 100), (400, 200)])).figure.lines()[1]
    == points([(500, 100), (400, 200)])
}

test "a link's corners stay, even those that a reduction would take out" {
  corners = points([(100, 100), (101, 100), (200, 100), (300, 100)])
  drawing = Drawing.through(Strokes.one(corners)).plus(scribbled([(300, 100), (400, 100)]))
  expect drawing.figure.lines() == [corners + [Vector(400, 100)]]
}

test "the chalk runs out at 2,000 points in all, even if a link's corners are all in one place" {
  nearly = Drawing.through(Strokes.one(List.filled(1997, Vector(100, 100))))
  full = nearly.plus(scribbled([(each(100, 200), 100), (300, 300), (400, 100), (500, 300), (9, 9)]))
  expect full.scribble.points.size == 2000 and link.decode(link.encode(full.figure)) == full.figure
  expect full.plus(scribbled([(700, 100), (800, 300)])) == full
}

type PointCount = Int where 0 <= it <= 12
type Stride = Int where 0 <= it <= 30

test "any strokes have the same ends in the scribble and the figure, and come back from a link" (
  strokes: List<(u32, PointCount, Stride)>,
) {
  // These are squeezed into one corner of the cloth, so that many of them continue the last.
  var drawing = Drawing.of(scribbled([(10, 10)]))
  for (seed, size, stride) in strokes {
    hand = tangle(seed, size, F64(stride) * 20.0).map(point => point / 30.0)
    drawing = drawing.plus(Scribble.through(hand))
  }

  ends = drawing.figure.lines().map(line => (line.first(), line.last()))
  expect drawing.scribble.lines().map(line => (line.first(), line.last())) == ends
  expect link.decode(link.encode(drawing.figure)) == drawing.figure
}

fn enlarge(small: Drawing) -> Drawing { small.enlarged() else panic("it can't be enlarged") }

test "the box is the scribble's, and a wobble that's enlarged becomes a corner" {
  large = enlarge(Drawing.of(scribbled([(100, 100), (150, 106), (200, 100)])))
  expect large.scribble.lines() == [points([(50, 243), (500, 297), (950, 243)])]
  expect large.figure.lines() == [points([(50, 243), (500, 297), (950, 243)])]
}

test "only a run that the enlarged scribble strays from gains corners, even if it's drawn twice" {
  there = [(100, 100), (150, 100), (200, 100)]
  back = [(200, 100), (150, 104), (100, 100)]
  large = enlarge(Drawing.of(scribbled(there)).plus(scribbled(back)).plus(scribbled(there)))
  expect large.figure.lines()
    == [points([(50, 252), (950, 252), (500, 288), (50, 252), (950, 252)])]
}

test "strokes that touch stay apart when they're enlarged, and a dot counts toward the box" {
  small = strokes_of([
    points([(100, 150), (100, 200)]),
    points([(100, 200), (200, 200), (200, 200)]),
    points([(100, 90)]),
  ])

  expect enlarge(Drawing.through(small)).figure.lines() == [
    points([(300, 290), (300, 490)]),
    points([(300, 490), (700, 490), (700, 490)]),
    points([(300, 50)]),
  ]
}

test "enlarging uses no chalk, and the last stroke goes on from its new end" {
  small = Strokes.one(List.filled(1998, Vector(200, 100)) + [Vector(200, 210)])
  full = enlarge(Drawing.through(small)).plus(scribbled([(503, 490), (600, 300), (700, 400)]))
  expect full.figure.count() == 1 and full.scribble.points.size == 2000
  expect full.figure.points[1997..] == points([(500, 50), (500, 490), (600, 300)])
}

test "any small drawing keeps its strokes when it's enlarged, and comes back from a link" (
  strokes: List<(u32, PointCount, Stride)>,
) {
  var small = Drawing.of(scribbled([(10, 10), (30, 20)]))
  for (seed, size, stride) in strokes {
    hand = tangle(seed, size, F64(stride) * 20.0).map(point => point / 5.0)
    small = small.plus(Scribble.through(hand))
  }

  large = enlarge(small)
  expect large.figure.lines().map(line => line.size == 1)
    == small.figure.lines().map(line => line.size == 1)
  expect large.scribble.numbers == small.scribble.numbers
  expect large.figure.points.all(corner => large.scribble.points.has(corner))
  expect link.decode(link.encode(large.figure)) == large.figure
  expect large.enlarged() is none
}
