import test_tabs { css }
import ../player {
  all_match, call, chalk_lines, dotted, figure_of, matches, open_finished, points_in, posts,
  skip_to_end, spots, tracks,
}

with test_tabs

test "the ball leaves only a track between strokes, which Chalk only hides" {
  tab = open_finished(figure_of(posts))
  expect all_match(chalk_lines(tab), posts) and spots(tab) == []
  expect all_match(tracks(tab), [[(250, 400), (450, 150)], [(450, 400), (650, 150)]])
  expect tab.count(css(".put-away .track")) == 0

  tab.click("Chalk only")
  expect tab.count(css(".put-away .track")) == 2 and tab.count(css(".put-away .chalk")) == 0
}

test "the chalk, the spots and the track keep pace with the ball" {
  tab = open_finished(figure_of(dotted))
  expect all_match(chalk_lines(tab), [dotted[0], dotted[2]]) and matches(spots(tab), dotted[1])
  tab.click("Chalk only")
  expect tab.count(css(".put-away .spot")) == 0

  // With 0.75 of the time left, the ball has 0.75^1.5 of its 780 to go, and so has come 273.
  tab.type("Progress of the shot", "250")
  expect all_match(chalk_lines(tab), dotted[..1]) and spots(tab) == []
  expect all_match(tracks(tab), [[(400, 400), (400, 277)]])
  expect matches(points_in(tab, ".ball", "transform"), [(400, 277)])

  // At half time it has come 504, which is 134 past the dot.
  tab.type("Progress of the shot", "500")
  expect all_match(chalk_lines(tab), dotted[..1]) and matches(spots(tab), dotted[1])
  expect all_match(tracks(tab), [[(400, 400), (400, 180), (529, 216)]])
}

test "a ball that starts on a dot leaves a spot there, and sets off clean" {
  tab = open_finished(figure_of(dotted[1..]))
  expect all_match(chalk_lines(tab), dotted[2..]) and matches(spots(tab), dotted[1])
  tab.type("Progress of the shot", "0")
  expect chalk_lines(tab) == [] and matches(spots(tab), dotted[1])
}

test "after a bump, the cushions that are hit do their jobs, and those that are missed don't" {
  tab = open_finished(figure_of(posts))
  tab.type("Bumped cushion", "Cushion 1")
  tab.type("Twist", "10")
  expect call(tab) == ["Not complete", "Cushion 2 was next, but the ball hit cushion 4."]
  expect all_match(chalk_lines(tab), [posts[0], [(656, 152), (795, 533), (884, 289)]])
  expect all_match(tracks(tab), [[(250, 400), (656, 152)]])

  tab.type("Twist", "6")
  expect tab.texts(css(".planned, .stray")).filter(bead => bead != "rail") == ["1"]
  expect all_match(chalk_lines(tab), posts[..1])

  tab.type("Twist", "0")
  tab.type("Slide right", "60")
  expect all_match(chalk_lines(tab), [[(250, 150), (250, 533), (250, 7), (250, 488)]])
  expect tracks(tab) == []

  tab.click("Restore")
  skip_to_end(tab)
  expect all_match(chalk_lines(tab), posts) and call(tab)[0] == "Shot complete"
}

test "a shot is crooked even if it's only bent where the ball rolls clean" {
  tab = open_finished(figure_of(dotted[..2]))
  tab.type("Bumped cushion", "Cushion 1")
  skip_to_end(tab)
  expect call(tab)[0] == "Complete, but crooked" and all_match(chalk_lines(tab), dotted[..1])
  expect spots(tab) == points_in(tab, ".ball", "transform")
}
