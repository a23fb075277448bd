// These read the cushions, the pockets, the chalk and the call off the page, and check that they
// tell one story. They use none of the code that plans or rolls a shot.
import test_tabs { BrowserTab, css, open_tab }
import ../player {
  call, centers_of, chalk, cushion_ends, matches, numbers_in, points_in, skip_to_end, stroke,
  tab_with,
}
import ../rules/figures { pocket_centers, tangle }
import ../rules/link
import ../rules/segment { Segment, runs_through }
import ../rules/strokes { Strokes }
import ../rules/vector { Vector }

with test_tabs

// The page rounds every place to a tenth.
const rounding = 0.2

fn drawn_cushions(tab: BrowserTab) -> List<Segment> {
  cushion_ends(tab).map(ends => Segment(ends[0], ends[1]))
}

// What a ball is touching, by the names on the beads.
fn touching(at: Vector, cushions: [Segment]) -> List<Text> {
  var names = List<Text>()
  for i, cushion in cushions {
    if cushion.distance_to(at) < 10.5 + rounding { names.push("{i + 1}") }
  }

  if min(min(at.x, 1000.0 - at.x), min(at.y, 540.0 - at.y)) < 7.0 + rounding { names.push("rail") }
  if pocket_centers.any(pocket => pocket.distance_to(at) < 22.0 + rounding) { names.push("pocket") }
  names
}

// `unbumped` is the chalk with nothing bumped. Returns whether the shot was called complete.
fn expect_one_story(tab: BrowserTab, unbumped: [Vector]) -> Bool {
  (cushions, line, beads) = (drawn_cushions(tab), chalk(tab), tab.texts(css(".planned, .stray")))
  bends = line[1..line.size - 1]
  for bend in bends { expect not touching(bend, cushions).is_empty() }
  for i, bead in beads { expect touching(bends[i], cushions).has(bead) }
  expect beads.size == bends.size or tab.is_visible("and {bends.size - beads.size} more")

  for cushion in cushions {
    expect runs_through(line).all(run => not cushion.is_within(10.5 - rounding, run))
  }

  expect points_in(tab, ".ball", "transform") == line[line.size - 1..]

  is_complete = beads == List.filled_by(cushions.size, i => Text("{i + 1}"))
  expect call(tab)[0]
    == if not is_complete {
      "Not complete"
    } else if any i in 0..line.size { line[i].distance_to(unbumped[i]) > 8.0 } {
      "Complete, but crooked"
    } else {
      "Shot complete"
    }

  is_complete
}

test "the chalk bounces off the cushions that are drawn, however one is twisted" {
  set_time_limit(120s)
  (seed, size, stride) = each((u32(1), 5, 250.0), (u32(2), 9, 150.0), (u32(3), 12, 40.0))
  tab = open_tab("/#{link.encode(Strokes.one(tangle(seed, size, stride)))}")
  skip_to_end(tab)
  (planned, traced) = (drawn_cushions(tab), chalk(tab))
  expect expect_one_story(tab, traced)

  var spoiled = 0
  for bumped in 0..planned.size {
    tab.type("Bumped cushion", "Cushion {bumped + 1}")
    for twist in [-20, 1, 9] {
      tab.type("Twist", "{twist}")
      if not expect_one_story(tab, traced) { spoiled += 1 }
      for i, cushion in drawn_cushions(tab) { expect (cushion == planned[i]) == (i != bumped) }
    }
  }

  expect spoiled > 0
  tab.click("Restore")
  skip_to_end(tab)
  expect expect_one_story(tab, traced) and drawn_cushions(tab) == planned and chalk(tab) == traced
}

test "the pockets, the ball and the cushions are drawn at the sizes that the ball feels" {
  tab = open_tab("/")
  pockets = centers_of(tab, ".pocket")
  expect pockets.size == 6
  for i, pocket in pockets { expect pocket.distance_to(pocket_centers[i]) < rounding }
  expect tab.count(css(".pocket[r='22']")) == 6
  expect numbers_in(tab, ".ball .ivory", "r") == [7.0]
  expect tab.count(css(".cushion .body[stroke-width='7']")) == tab.count(css(".cushion"))
}

test "each cushion is colored by its own length and place" {
  tab = open_tab("/")
  skip_to_end(tab)
  line = chalk(tab)
  var kinds = Set<Text>()
  for i, cushion in drawn_cushions(tab) {
    lopsided = line[i + 1].distance_to(cushion.from) - line[i + 1].distance_to(cushion.to)
    kind = if cushion.length() < 39.0 {
      "shortened"
    } else if lopsided.abs() > 1.0 {
      "shifted"
    } else {
      "full"
    }

    expect tab.count(css(".cushion.{kind}:nth-child({i + 1})")) == 1
    kinds.add(kind)
  }

  expect kinds.size == 3
}

test "a ball that misses its cushion can drop into a pocket" {
  tab = tab_with([[(500, 400), (500, 100), (500, 300)]])
  expect tab.count(css(".ball.pocketed")) == 0
  stroke(tab, [(500, 90), (545, 90)])
  expect call(tab) == ["Not complete", "Cushion 1 was next, but the ball dropped into a pocket."]
  expect matches(chalk(tab), [(500, 400), (500, 14), (500, 14)])
  expect tab.count(css(".ball.pocketed")) == 1
}
