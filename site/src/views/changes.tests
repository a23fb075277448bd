import test_tabs { css, open_tab }
import ../player {
  all_match, call, centers_of, chalk, leads, matches, open_finished, points_in, skip_to_end,
  trace_out,
}
import ../rules/figures { star, tangle }
import ../rules/strokes { Strokes }
import ../rules/vector { Vector }

with test_tabs

test "a figure that had room has no marks" {
  tab = open_tab("/")
  trace_out(tab, star)
  expect tab.is_visible("Every corner is where it was drawn, and every cushion had room.")
  expect tab.count(css(".play .moved, .play .dropped")) == 0
}

test "a corner that moved is marked where it was drawn, and the chalk goes where it moved to" {
  tab = open_tab("/")
  trace_out(tab, [(100, 100), (300, 535), (500, 100)])
  expect all_match(leads(tab), [[(300, 535), (300, 510)]])
  expect tab.attribute(css(".play .moved circle"), "cy") == "535"
  expect matches(chalk(tab), [(100, 100), (300, 510), (500, 100)])
  expect tab.texts(css(".key li"))
    == ["1 corner moved", "0 corners dropped", "0 cushions shifted", "0 cushions shortened"]
}

test "the house meets four corners twice, so four move and four cushions shift" {
  tab = open_tab("/")
  tab.click("House")
  skip_to_end(tab)
  expect call(tab)[0] == "Shot complete" and tab.count(css(".cushion")) == 7
  expect tab.texts(css(".key li"))
    == ["4 corners moved", "0 corners dropped", "4 cushions shifted", "0 cushions shortened"]
  expect chalk(tab) == [
    Vector(370, 480), Vector(370, 241), Vector(500, 55), Vector(630, 192), Vector(370, 220),
    Vector(631.5, 482.6), Vector(630, 220), Vector(368.5, 482.6), Vector(630, 480),
  ]
}

test "each corner of a crowded figure is either on the chalk line, or marked as dropped" {
  tab = open_tab("/")
  zigzag = List.filled_by(110, i => (60 + 8 * i, 100 + 300 * (i % 2)))
  trace_out(tab, zigzag)
  expect chalk(tab).size == 102 and tab.count(css(".play .dropped")) == 8
  expect tab.texts(css(".key li"))[1] == "8 corners dropped"

  cross = points_in(tab, ".play .dropped:first-of-type", "transform")
  expect zigzag.any(place => matches(cross, [place]))
  expect chalk(tab).all(point => point.distance_to(cross[0]) > 1.0)
}

test "cushions that were shifted or shortened are counted apart" {
  tab = open_tab("/")

  // The first figure has a run to each side of its tooth, and the second has only one.
  trace_out(tab, [(500, 175), (40, 175), (300, 200), (40, 225), (500, 225), (500, 500)])
  expect tab.count(css(".cushion.shortened")) == 1
  expect tab.texts(css(".key li"))[2..] == ["0 cushions shifted", "1 cushion shortened"]

  trace_out(tab, [(40, 300), (300, 400), (40, 425), (500, 425)])
  expect tab.count(css(".cushion.shifted")) == 1
  expect tab.texts(css(".key li"))[2..] == ["1 cushion shifted", "0 cushions shortened"]
}

// With no two corners in one place, it's plain which corner a mark is for.
fn without_repeats(figure: [Vector]) -> List<Vector> {
  List
    .filled_by(figure.size, i => i)
    .filter(i => not figure[..i].has(figure[i]))
    .map(i => figure[i])
}

// This reads only the page, and knows nothing of the plan.
test "every corner has a cross, a ring that leads to the chalk, or the chalk itself" {
  set_time_limit(120s)
  (size, stride) = each((40, 8.0), (200, 60.0), (2000, 150.0))
  figure = without_repeats(tangle(1, size, stride))
  tab = open_finished(Strokes.one(figure))
  line = chalk(tab)
  crosses = centers_of(tab, ".play .dropped")
  (rings, moves) = (centers_of(tab, ".play .moved circle"), leads(tab))

  var dropped = 0, moved = 0, chalked = 0
  for corner in figure {
    if crosses.get(dropped) is some(cross) and cross.distance_to(corner) < 0.2 {
      dropped += 1
      continue
    }

    if rings.get(moved) is some(ring) and ring.distance_to(corner) < 0.2 {
      lead = moves[moved]
      moved += 1
      expect lead[0] == corner and lead[1] != corner
      expect lead[1].distance_to(line[chalked]) < 0.15
    } else {
      expect line[chalked] == corner
    }

    chalked += 1
  }

  expect (dropped, moved, chalked) == (crosses.size, rings.size, line.size)
  expect dropped > 1 and moved > 1
  expect tab.texts(css(".key li"))[..2]
    == ["{moved} corners moved", "{dropped.with_commas()} corners dropped"]
}

test "a wobble that's smoothed away has no mark, but shows in the scribble under the chalk" {
  tab = open_tab("/")
  wobbly = [(100, 100), (300, 106), (500, 100), (300, 400)]
  trace_out(tab, wobbly)
  expect matches(chalk(tab), [(100, 100), (500, 100), (300, 400)])
  expect matches(points_in(tab, ".scribble", "points"), wobbly)
  expect tab.count(css(".play .moved, .play .dropped")) == 0
}
