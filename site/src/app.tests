import test_tabs { css, open_blank_tab, open_tab, wait }
import ./player {
  begin_stroke, call, chalk, matches, only_cushion, peak_link, points_in, skip_to_end, stroke,
  trace_out,
}
import ./rules/figures { peak, star }
import ./rules/vector { Vector }

with test_tabs

test "a star that's drawn gets a cushion at each corner, and is traced in chalk" {
  tab = open_tab("/")
  trace_out(tab, star)
  expect tab.count(css(".cushion")) == 4
  expect matches(chalk(tab), star)
}

test "README.md's example goes as it says" {
  traced: List<Text> = ["Shot complete", "The ball hit its one cushion, and nothing else."]
  tab = open_tab(peak_link)
  tab.set_frame_rate(10)
  expect call(tab)[0] == "Lining up"
  wait(2s)
  expect call(tab)[0] == "Rolling"
  wait(3s)
  expect call(tab) == traced

  stroke(tab, [(500, 90)])
  wait(5s)
  expect call(tab) == [
    "Complete, but crooked",
    "The ball hit its one cushion, and nothing else. The bump bent the line.",
  ]

  tab.click("Restore")
  wait(5s)
  expect call(tab) == traced and matches(chalk(tab), peak)
}

test "a cushion stands behind its corner, square to the turn" {
  tab = open_tab("/")
  stroke(tab, [(100, 100), (400, 200), (100, 300)])
  expect matches(only_cushion(tab), [(410, 220), (410, 180)])
}

test "the table is empty but for the stroke while it's being drawn" {
  tab = open_tab("/")
  trace_out(tab, star)
  begin_stroke(tab, [(100, 100), (200, 100), (200, 300)])
  expect matches(points_in(tab, ".sketch", "points"), [(100, 100), (200, 100), (200, 300)])
  expect tab.count(css(".cushion")) == 0 and tab.count(css(".chalk")) == 0
  expect call(tab)[0] == "Drawing" and not tab.is_visible("Making it fit")
  tab.pointer_up()
  expect tab.is_visible("Making it fit")
}

test "a stroke that never reaches the cloth gets a word of help" {
  tab = open_tab("/")
  stroke(tab, [(300, -38), (300, -3)])
  expect call(tab) == ["No shot in that", "Try a larger figure, in the middle of the cloth."]
  expect tab.is_disabled("Replay") and not tab.is_disabled("Undo")
}

test "the page opens with a signature, which plays by itself" {
  tab = open_tab("/")
  tab.set_frame_rate(5)
  expect call(tab)[0] == "Lining up" and tab.is_disabled("Undo")
  wait(12s)
  expect call(tab)[0] == "Shot complete"
}

test "someone who asks for less motion finds the first shot already played" {
  tab = open_blank_tab()
  tab.set_reduced_motion(true)
  tab.visit("/")
  expect call(tab)[0] == "Shot complete"
}

test "a sample replaces the figure, and choosing it twice is one step to undo" {
  tab = open_tab("/")
  tab.click("Star")
  tab.click("Star")
  skip_to_end(tab)
  expect matches(chalk(tab), [
    (641, 486), (272, 218), (728, 218), (359, 486), (500, 52), (641, 486),
  ])
  tab.click("Undo")
  expect tab.is_disabled("Undo") and tab.count(css(".cushion")) > 30
}

test "the page fits a phone, and a stroke lands where the finger is" {
  tab = open_tab("/")
  tab.resize(360, 740)
  expect not tab.overflows_horizontally(css("html"))
  trace_out(tab, [(100, 100), (500, 400), (900, 100)])
  expect chalk(tab).size == 3 and chalk(tab)[1].distance_to(Vector(500, 400)) < 4.0
}

test "no run of clicks, keys and reloads breaks the page" {
  set_time_limit(120s)
  tab = open_tab("/")
  tab.set_frame_rate(4)
  tab.run_random_steps(120)
}
