import test_tabs
import ../player {
  call, chalk, drag_cushion, matches, only_cushion, skip_to_end, tab_with, there_and_back,
}

with test_tabs

test "a cushion can be bumped and twisted without the pointer" {
  tab = tab_with([there_and_back])
  tab.type("Bumped cushion", "Cushion 1")
  tab.type("Twist", "-15")

  // The ball meets the face 0.4 early, and leaves 30 degrees off its line with 300.4 to go.
  expect tab.is_visible("Twist -15°")
  expect matches(chalk(tab), [(100, 200), (500, 200), (239, 350)])

  tab.type("Bumped cushion", "None bumped")
  skip_to_end(tab)
  expect matches(chalk(tab), there_and_back)
}

test "a cushion can be slid without the pointer" {
  tab = tab_with([there_and_back])
  tab.type("Bumped cushion", "Cushion 1")
  tab.type("Twist", "0")
  tab.type("Slide right", "-20")
  expect matches(chalk(tab), [(100, 200), (480, 200), (160, 200)])

  tab.type("Slide down", "40")
  expect matches(only_cushion(tab), [(490, 260), (490, 220)])
  expect call(tab) == ["Not complete", "The ball stopped without reaching cushion 1."]
}

test "wherever the pointer can put a cushion, the panel shows how, and can put it there too" {
  set_time_limit(120s)
  tab = tab_with([there_and_back])
  if each(true, false) { drag_cushion(tab, 0, 0) }
  (right, down) = each((25, -10), (-40, 30), (300, 100))
  drag_cushion(tab, right, down)
  pointed = only_cushion(tab)
  sliders = ["Twist", "Slide right", "Slide down"]
  settings = sliders.map(slider => tab.value(slider))

  tab.press_in("Restore", "enter")
  tab.type("Bumped cushion", "Cushion 1")
  for i, slider in sliders { tab.type(slider, settings[i]) }
  for i, end in only_cushion(tab) { expect end.distance_to(pointed[i]) < 1.0 }
}
