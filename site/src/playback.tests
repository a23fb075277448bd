import test_tabs { css, open_tab, wait }
import ./player { call, chalk, matches, points_in, stroke, trace_out }
import ./rules/figures { star }

with test_tabs

const complete: List<Text> = [
  "Shot complete",
  "The ball hit all 4 cushions in order, and nothing else.",
]

test "a shot plays by itself, and is only called once the ball has stopped" {
  tab = open_tab("/")
  tab.set_frame_rate(10)
  stroke(tab, star)
  expect call(tab)[0] == "Lining up" and tab.count(css(".cue")) == 1
  expect matches(chalk(tab), [star[0], star[0]])

  wait(4500ms)
  expect call(tab)[0] == "Rolling" and tab.count(css(".beads .to-come")) == 0

  wait(2s)
  expect call(tab) == complete and tab.count(css(".cue")) == 0
  expect matches(chalk(tab), star)
}

test "partway through, the chalk, the ball and the beads agree" {
  tab = open_tab("/")
  stroke(tab, [(100, 100), (700, 100), (700, 400), (200, 400), (200, 200)])

  // With 0.26 of the time left, the ball has 0.26^1.5 of its 1600 to go, which is 212.
  tab.type("Progress of the shot", "740")
  expect call(tab)[0] == "Paused"
  expect matches(chalk(tab), [(100, 100), (700, 100), (700, 400), (212, 400)])
  expect matches(points_in(tab, ".ball", "transform"), [(212, 400)])
  expect tab.texts(css(".beads .planned")) == ["1", "2"]
  expect tab.count(css(".beads .to-come")) == 1 and tab.count(css(".cushion.hit")) == 2

  wait(5s)
  expect call(tab)[0] == "Paused"
}

test "Replay starts over, however often it's pressed" {
  tab = open_tab("/")
  tab.set_frame_rate(10)
  trace_out(tab, star)
  tab.click("Replay")
  wait(3s)
  tab.click("Replay")
  wait(1s)
  expect matches(chalk(tab), [star[0], star[0]])
  wait(6s)
  expect call(tab) == complete
  expect tab.texts(css(".beads li")) == ["1", "2", "3", "4"]
}

test "a straight line is a complete shot, with no cushions" {
  tab = open_tab("/")
  trace_out(tab, [(100, 100), (700, 300)])
  expect call(tab) == ["Shot complete", "A straight line needs no cushions. Try some corners."]
}

test "a shot that has gone astray isn't called either, or ringed, before its time" {
  tab = open_tab("/")
  trace_out(tab, star)
  stroke(tab, [(610, 460)])
  tab.type("Progress of the shot", "100")
  expect tab.count(css(".wrong-contact, .stray")) == 0
  tab.type("Progress of the shot", "999")
  expect call(tab)[0] == "Paused" and tab.count(css(".wrong-contact")) == 1
  tab.type("Progress of the shot", "1000")
  expect call(tab)[0] == "Not complete"
}

test "the ball is struck a second and a half after the hand lets go" {
  tab = open_tab("/")
  stroke(tab, star)
  wait(1400ms)
  expect call(tab)[0] == "Lining up"
  wait(200ms)
  expect call(tab)[0] == "Rolling"
}
