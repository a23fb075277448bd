import test_tabs { css, open_tab }
import ../player { chalk, follows, points_in, star, trace_out }

with test_tabs

test "a figure that had room has no marks" {
  tab = open_tab("/")
  trace_out(tab, star)
  expect tab.is_visible("Every corner is where it was drawn, and every cushion had room.")
  expect tab.count(css(".play .moved, .play .dropped")) == 0
}

test "a corner that moved is marked where it was drawn, and the chalk goes where it moved to" {
  tab = open_tab("/")
  trace_out(tab, [(100, 100), (300, 535), (500, 100)])
  expect follows(points_in(tab, ".play .moved path", "d"), [(300, 535), (300, 510)])
  expect tab.attribute(css(".play .moved circle"), "cy") == "535"
  expect follows(chalk(tab), [(100, 100), (300, 510), (500, 100)])
  expect tab.texts(css(".key li"))
    == ["1 corner moved", "0 corners dropped", "0 cushions shifted", "0 cushions shortened"]
}

test "each corner of a crowded figure is either on the chalk line, or marked as dropped" {
  tab = open_tab("/")
  zigzag = List.filled_by(110, i => (60 + 8 * i, 100 + 300 * (i % 2)))
  trace_out(tab, zigzag)
  expect chalk(tab).size == 102 and tab.count(css(".play .dropped")) == 8
  expect tab.texts(css(".key li"))[1] == "8 corners dropped"

  cross = points_in(tab, ".play .dropped:first-of-type", "transform")
  expect zigzag.any(place => follows(cross, [place]))
  expect chalk(tab).all(point => point.distance_to(cross[0]) > 1.0)
}

test "cushions that were shifted or shortened are counted apart" {
  tab = open_tab("/")

  // The first figure has a run to each side of its tooth, and the second has only one.
  trace_out(tab, [(500, 175), (40, 175), (300, 200), (40, 225), (500, 225), (500, 500)])
  expect tab.count(css(".cushion.shortened")) == 1
  expect tab.texts(css(".key li"))[2..] == ["0 cushions shifted", "1 cushion shortened"]

  trace_out(tab, [(40, 300), (300, 400), (40, 425), (500, 425)])
  expect tab.count(css(".cushion.shifted")) == 1
  expect tab.texts(css(".key li"))[2..] == ["1 cushion shifted", "0 cushions shortened"]
}
