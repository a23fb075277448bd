import test_tabs { css, open_tab, wait }
import ../player {
  begin_stroke, call, chalk, matches, older_peak_link, point_at, skip_to_end, stroke,
}

with test_tabs

const clean: List<Text> = ["Shot complete", "The ball hit its one cushion, and nothing else."]

const crooked: List<Text> = [
  "Complete, but crooked",
  "The ball hit its one cushion, and nothing else. The bump bent the line.",
]

test "a tap that bends the line is called crooked once the ball stops, until it's restored" {
  tab = open_tab(older_peak_link)
  tab.set_frame_rate(10)
  stroke(tab, [(500, 90)])
  expect call(tab) == ["Lining up", "1 cushion, and one ball."]
  wait(3s)
  expect call(tab) == ["Rolling", "The shot is called when the ball stops."]
  wait(2s)
  expect call(tab) == crooked and matches(chalk(tab), [(200, 400), (500, 100), (731, 456)])

  tab.click("Restore")
  wait(5s)
  expect call(tab) == clean
}

test "the call keeps up with the sliders, and turns crooked past 8 units" {
  tab = open_tab(older_peak_link)
  tab.type("Bumped cushion", "Cushion 1")
  tab.type("Twist", "0")
  tab.type("Slide down", "3")
  expect call(tab) == clean and matches(chalk(tab), [(200, 400), (497, 103), (800, 406)])
  tab.type("Slide down", "5")
  expect call(tab) == crooked and matches(chalk(tab), [(200, 400), (495, 105), (800, 410)])
  tab.type("Slide down", "-4")
  expect call(tab) == clean and matches(chalk(tab), [(200, 400), (504, 96), (800, 392)])
  tab.type("Slide down", "0")
  tab.type("Slide right", "10")
  expect call(tab) == clean and matches(chalk(tab), [(200, 400), (500, 100), (800, 400)])
}

test "the call keeps up with a drag" {
  tab = open_tab(older_peak_link)
  begin_stroke(tab, [(500, 90), (500, 100)])
  expect call(tab) == crooked
  point_at(tab, (500, 92))
  expect call(tab) == clean
}

test "a star is crooked if its last cushion is knocked, and not complete if it's turned further" {
  tab = open_tab("/")
  tab.click("Star")
  tab.type("Bumped cushion", "Cushion 4")
  skip_to_end(tab)
  expect call(tab) == [
    "Complete, but crooked",
    "The ball hit all 4 cushions in order, and nothing else. The bump bent the line.",
  ]

  tab.type("Twist", "20")
  expect call(tab) == ["Not complete", "After its last cushion, the ball hit cushion 3."]
}

test "each call has a style of its own" {
  tab = open_tab(older_peak_link)
  skip_to_end(tab)
  expect tab.texts(css(".good h2")) == ["Shot complete"]
  tab.type("Bumped cushion", "Cushion 1")
  skip_to_end(tab)
  expect tab.texts(css(".mixed h2")) == ["Complete, but crooked"]
  tab.type("Slide right", "60")
  expect tab.texts(css(".bad h2")) == ["Not complete"]
}

test "the sliders stay under the hand when the call turns crooked" {
  tab = open_tab("/")
  tab.resize(each(320, 360, 1280), 800)
  tab.click("Star")
  tab.type("Bumped cushion", "Cushion 4")
  tab.type("Twist", "0")
  before = tab.bounding_box("Twist")
  tab.type("Twist", "6")
  expect call(tab)[0] == "Complete, but crooked" and tab.bounding_box("Twist") == before
}
