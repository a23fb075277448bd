// Keep drawing, and the figures that it's for.
import test_tabs { css, open_tab, wait }
import ./player {
  all_match, begin_stroke, call, centers_of, chalk, chalk_lines, dotted, jobs, leads, matches,
  older_peak_link, open_finished, peak_link, point_at, points_in, posts, skip_to_end, spots, stroke,
  tab_with, table_top, trace_out, tracks,
}
import ./rules/figures { broken_up, peak, tangle }
import ./rules/vector { Vector }

with test_tabs

test "posts that are drawn five seconds apart make one shot, with chalk on just the posts" {
  tab = tab_with([], keeps_drawing: true)
  tab.set_frame_rate(4)
  for post in posts {
    stroke(tab, post)
    expect call(tab)[0] == "Lining up"
    wait(5s)
  }

  expect call(tab) == ["Shot complete", "The ball hit all 4 cushions in order, and nothing else."]
  expect jobs(tab) == ["wipes", "chalks", "wipes", "chalks"] and tab.count(css(".marks > *")) == 0
  expect all_match(chalk_lines(tab), posts) and tracks(tab).size == 2
}

test "a tap is a dot, where the ball stops, or is dabbed once another stroke follows" {
  tab = tab_with(dotted[..2], keeps_drawing: true)
  expect jobs(tab) == ["wipes"] and all_match(chalk_lines(tab), dotted[..1])
  expect matches(points_in(tab, ".ball", "transform"), dotted[1]) and matches(spots(tab), dotted[1])

  trace_out(tab, dotted[2])
  expect jobs(tab) == ["wipes", "dabs", "chalks"] and call(tab)[0] == "Shot complete"
  expect all_match(chalk_lines(tab), [dotted[0], dotted[2]]) and matches(spots(tab), dotted[1])
}

test "a tiny first stroke is still forgotten" {
  tab = tab_with([], keeps_drawing: true)
  stroke(tab, [(400, 180), (410, 180)])
  expect call(tab)[0] == "The table is yours"
}

test "a stroke that begins by the last one's end continues it, and is a step of its own to undo" {
  tab = tab_with([[(300, 150), (300, 400)], [(305, 400), (550, 400)]], keeps_drawing: true)
  expect matches(chalk(tab), [(300, 150), (300, 400), (550, 400)]) and jobs(tab) == ["plain"]
  tab.click("Undo")
  skip_to_end(tab)
  expect matches(chalk(tab), [(300, 150), (300, 400)])
}

test "of two dashes in line, a corner moves so that the ball can turn" {
  tab = tab_with([[(200, 270), (400, 270)], [(600, 270), (800, 270)]], keeps_drawing: true)
  expect call(tab)[0] == "Shot complete" and tab.count(css(".play .dropped")) == 0
  expect tab.count(css(".play .moved")) == 1
  (lines, lead) = (chalk_lines(tab), leads(tab)[0])
  drawn = [200, 400, 600, 800].map(x => Vector(F64(x), 270))
  expect lines.map(line => line.size) == [2, 2]
  expect lines[0] + lines[1]
    == drawn.map(corner => if corner == lead[0] { lead[1] } else { corner })
}

// This reads only the page, and knows nothing of the plan.
test "in a knot of strokes, each is a line, a spot or just crosses, by the corners that it has left" {
  knot: List<List<(Int, Int)>> =
    List.filled_by(11, i => [(450 + 10 * i, 220), (550 - 10 * i, 320)].list())
  tab = tab_with(knot, keeps_drawing: true)
  expect call(tab)[0] == "Shot complete"
  crosses = centers_of(tab, ".play .dropped")
  moves = leads(tab)
  left = knot.map(ends => {
    ends
      .map(((x, y)) => Vector(F64(x), F64(y)))
      .filter(corner => crosses.all(cross => cross.distance_to(corner) > 0.2))
      .map(corner => moves.first_where(lead => lead[0] == corner)?.last() else corner)
  })

  expect chalk_lines(tab) == left.filter(corners => corners.size == 2)
  expect spots(tab) == left.filter(corners => corners.size == 1).map(dot => dot[0])
  for size in 0..=2 { expect left.any(corners => corners.size == size) }
}

test "a link turns Keep drawing off, and while it's on a tap on a cushion is a dot" {
  tab = tab_with([], keeps_drawing: true)
  tab.visit(peak_link)
  skip_to_end(tab)
  expect not tab.is_checked("Keep drawing") and tab.address() == peak_link
  expect matches(chalk(tab), peak)

  tab.click("Keep drawing")
  trace_out(tab, [(500, 90)])
  expect tab.is_disabled("Restore") and tab.count(css(".cushion")) == 2 and spots(tab).size == 1

  tab.click("Undo")
  skip_to_end(tab)
  expect matches(chalk(tab), peak) and spots(tab) == [] and tab.address() == peak_link
  expect tab.is_checked("Keep drawing")

  tab.click("Keep drawing")
  stroke(tab, [(500, 90)])
  expect tab.count(css(".cushion.bumped")) == 1
}

test "a sample or any link turns Keep drawing off, and Clear, Undo and Redo leave it on" {
  tab = open_tab(peak_link)
  expect not tab.is_checked("Keep drawing")
  tab.click("Keep drawing")
  for button in ["Clear", "Undo", "Redo", "Undo"] {
    tab.click(button)
    expect tab.is_checked("Keep drawing")
  }

  // Two of these links are to the figure that's on the table, and the last is to none.
  way = each("Star", older_peak_link, peak_link, "/#3.AMgB")
  if way == "Star" { tab.click(way) } else { tab.visit(way) }
  expect not tab.is_checked("Keep drawing")
}

test "only the panel can bump while Keep drawing is on, and a stroke restores the cushion" {
  advice = "While Keep drawing is on, only this panel can bump a cushion."
  tab = open_tab("/")
  tab.click("Star")
  point_at(tab, (500, 42))
  expect not tab.is_visible(advice) and tab.count(css(".can-grab")) == 1

  tab.click("Keep drawing")
  point_at(tab, (500, 42))
  expect tab.is_visible(advice) and tab.count(css(".can-grab")) == 0
  tab.type("Bumped cushion", "Cushion 2")
  expect tab.count(css(".cushion.bumped")) == 1

  trace_out(tab, [(500, 42), (700, 60)])
  expect tab.is_disabled("Restore") and call(tab)[0] == "Shot complete"
  expect chalk_lines(tab).map(line => line.size) == [6, 2]
}

test "a figure that has all its 2,000 points takes no more strokes, and the page says why" {
  set_time_limit(120s)
  tab = open_finished(broken_up(tangle(1, 2000, 150), 1))
  address = tab.address()
  tab.click("Keep drawing")
  begin_stroke(tab, peak)
  expect call(tab)[0] == "Out of chalk"
  tab.pointer_up()
  skip_to_end(tab)
  expect tab.address() == address and call(tab)[0] == "Shot complete"
  expect tab.count(css(".cushion")) == 100
}

test "a finger that's on a cushion when Keep drawing comes on doesn't bump it" {
  tab = open_tab(peak_link)
  tab.finger_down(table_top, 500, 90)
  tab.press_in("Keep drawing", "space")
  tab.finger_move(table_top, 500, each(90.0, 120.0))
  tab.finger_up()
  expect tab.is_checked("Keep drawing") and tab.is_disabled("Restore")
}
