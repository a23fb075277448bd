import test_tabs { css }
import ../player { call, stroke, tab_with }

with test_tabs

test "a cushion that's hit out of turn is named, and tagged on the cloth" {
  tab = tab_with([[(100, 200), (300, 200), (300, 400), (600, 400), (600, 200), (700, 100)]])
  stroke(tab, [(307, 193), (307, 143)])
  expect call(tab) == ["Not complete", "Cushion 1 was next, but the ball hit cushion 4."]
  expect tab.texts(css(".tag")) == ["1", "4"] and tab.texts(css(".beads li"))[0] == "4"
}
