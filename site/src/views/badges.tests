import test_tabs { css }
import ../player { centers_of, dotted, figure_of, jobs, open_finished, posts }
import ../rules/figures { star }
import ../rules/vector { Vector }

with test_tabs

test "each job has a shape of its own, which the key explains" {
  tab = open_finished(figure_of(dotted))
  expect jobs(tab) == ["wipes", "dabs", "chalks"]
  shapes = jobs(tab).map(job => tab.attribute(css(".cushion .{job}"), "d"))
  expect shapes[0] != shapes[1] and shapes[1] != shapes[2] and shapes[2] != shapes[0]
  expect jobs(tab).map(job => tab.attribute(css(".legend .{job}"), "d")) == shapes
  expect [".wipes", ".chalks", ".dabs", ".track"].flat_map(it => tab.texts(css("li:has({it})")))
    == [
      "Wipes the ball clean",
      "Chalks the ball",
      "Dabs a spot, and wipes the ball",
      "Where the ball rolled clean",
    ]
}

test "a figure of one stroke has no badges, and no key to them" {
  tab = open_finished(figure_of([star]))
  expect jobs(tab) == ["plain", "plain", "plain", "plain"] and tab.count(css(".job, .legend")) == 0
}

test "a cushion that has a job still shows that it was shortened" {
  tab = open_finished(figure_of([[(500, 175), (40, 175), (300, 200)], [(40, 225), (500, 225)]]))
  expect tab.count(css(".cushion.shortened .wipes")) == 1
}

test "a badge stays behind its cushion when that's bumped, and out from under its number" {
  tab = open_finished(figure_of(dotted[..2]))
  expect centers_of(tab, ".play .job")[0].distance_to(Vector(400, 423.5)) < 1.0
  tab.type("Bumped cushion", "Cushion 1")
  tab.type("Twist", "0")
  tab.type("Slide right", "10")
  expect centers_of(tab, ".play .job")[0].distance_to(Vector(410, 423.5)) < 1.0
  expect not tab.bounding_box(css(".tag")).overlaps(tab.bounding_box(css(".play .job")))
}

test "Chalk only puts the badges away with their cushions" {
  tab = open_finished(figure_of(posts))
  tab.click("Chalk only")
  expect tab.count(css(".put-away .job")) == 4
}

test "both keys are in a laptop's window, and fit a phone's" {
  tab = open_finished(figure_of(dotted + posts))
  tab.resize(1280, 720)
  for box in tab.bounding_boxes(css(".legend, .key")) { expect box.y + box.height < 720.0 }
  tab.resize(320, 740)
  expect tab.count(css(".legend, .key")) == 2 and not tab.overflows_horizontally(css("html"))
}
