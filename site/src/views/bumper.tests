import test_tabs { BrowserTab, css, open_tab }
import ../player {
  call, chalk, matches, numbers_in, only_cushion, points_in, skip_to_end, stroke, tab_with,
  table_top, trace_out,
}
import ../rules/figures { star }
import ../rules/vector { Vector }

with test_tabs

// The ball goes 400 east, and 300 straight back off an upright cushion at x = 510.5.
const there_and_back = [(100, 200), (500, 200), (200, 200)]

// These two are for a table that has only one cushion.
fn cushion_middle(tab: BrowserTab) -> Vector {
  ends = only_cushion(tab)
  (ends[0] + ends[1]) / 2.0
}

fn drag_cushion(tab: BrowserTab, right: Int, down: Int) {
  middle = cushion_middle(tab)
  (x, y) = (middle.x.to_int_clamped(), middle.y.to_int_clamped())
  stroke(tab, [(x, y), (x + right, y + down)])
}

test "tapping a cushion spoils the star, and Restore brings it back for the replay" {
  tab = tab_with([star])
  expect tab.is_disabled("Restore")
  stroke(tab, [(610, 460)])
  expect call(tab)[0] == "Lining up"
  skip_to_end(tab)
  expect call(tab) == ["Not complete", "Cushion 3 was next, but the ball hit the rail."]
  expect matches(chalk(tab)[..2], star[..2])
  expect tab.texts(css(".beads .planned")) == ["1", "2"] and tab.texts(css(".stray"))[0] == "rail"
  expect tab.texts(css(".tag")) == ["2", "3"] and tab.texts(css(".tag.bumped")) == ["2"]

  // The third run should climb at 34 degrees. It climbs at 46, and so meets the top rail at x
  // = 173.
  expect numbers_in(tab, ".wrong-contact", "cx")[0].round() == 173.0
  expect numbers_in(tab, ".wrong-contact", "cy")[0].round() == 7.0
  expect matches(points_in(tab, ".intended", "points"), star)

  tab.click("Restore")
  expect call(tab)[0] == "Lining up"
  skip_to_end(tab)
  expect call(tab)[0] == "Shot complete" and matches(chalk(tab), star)
  expect tab.count(css(".bumped, .intended, .wrong-contact")) == 0
}

test "only one cushion is bumped at a time, and a second tap restores it" {
  tab = tab_with([star])
  stroke(tab, [(610, 460)])
  stroke(tab, [(450, 40)])
  expect tab.count(css(".cushion.bumped")) == 1 and tab.texts(css(".tag.bumped")) == ["1"]
  stroke(tab, [(450, 40)])
  expect tab.count(css(".cushion.bumped")) == 0
}

test "the chalk follows a cushion that's dragged, and a second drag goes on from the first" {
  tab = tab_with([there_and_back])
  stroke(tab, [(510, 200), (490, 200)])
  expect matches(chalk(tab), [(100, 200), (480, 200), (160, 200)])
  expect call(tab)[0] == "Complete, but crooked"

  stroke(tab, [(490, 200), (490, 240)])
  expect matches(only_cushion(tab), [(490, 260), (490, 220)])
  expect matches(chalk(tab), [(100, 200), (800, 200)])
  expect call(tab) == ["Not complete", "The ball stopped without reaching cushion 1."]
}

test "a drag that's interrupted leaves the cushion where it was" {
  tab = tab_with([there_and_back])
  tab.finger_down(table_top, 510, 200)
  tab.finger_move(table_top, 510, 240)
  expect call(tab)[0] == "Not complete"
  tab.cancel_touch()
  expect matches(chalk(tab), there_and_back) and tab.is_disabled("Restore")
}

test "a cushion can be bumped and twisted without the pointer" {
  tab = tab_with([there_and_back])
  tab.type("Bumped cushion", "Cushion 1")
  tab.type("Twist", "-15")

  // The ball meets the face 0.4 early, and leaves 30 degrees off its line with 300.4 to go.
  expect tab.is_visible("Twist -15°")
  expect matches(chalk(tab), [(100, 200), (500, 200), (239, 350)])

  tab.type("Bumped cushion", "None bumped")
  skip_to_end(tab)
  expect matches(chalk(tab), there_and_back)
}

test "a cushion can be slid without the pointer" {
  tab = tab_with([there_and_back])
  tab.type("Bumped cushion", "Cushion 1")
  tab.type("Twist", "0")
  tab.type("Slide right", "-20")
  expect matches(chalk(tab), [(100, 200), (480, 200), (160, 200)])

  tab.type("Slide down", "40")
  expect matches(only_cushion(tab), [(490, 260), (490, 220)])
  expect call(tab) == ["Not complete", "The ball stopped without reaching cushion 1."]
}

test "wherever the pointer can put a cushion, the panel shows how, and can put it there too" {
  set_time_limit(120s)
  tab = tab_with([there_and_back])
  if each(true, false) { drag_cushion(tab, 0, 0) }
  (right, down) = each((25, -10), (-40, 30), (300, 100))
  drag_cushion(tab, right, down)
  pointed = only_cushion(tab)
  sliders = ["Twist", "Slide right", "Slide down"]
  settings = sliders.map(slider => tab.value(slider))

  tab.press_in("Restore", "enter")
  tab.type("Bumped cushion", "Cushion 1")
  for i, slider in sliders { tab.type(slider, settings[i]) }
  for i, end in only_cushion(tab) { expect end.distance_to(pointed[i]) < 1.0 }
}

test "a new figure starts with nothing bumped" {
  tab = tab_with([star])
  stroke(tab, [(610, 460)])
  trace_out(tab, [(100, 100), (200, 400), (300, 100), (400, 400)])
  expect call(tab)[0] == "Shot complete" and tab.is_disabled("Restore")
}

test "a cushion that was dragged as far as it goes comes back as soon as it's dragged again" {
  tab = tab_with([there_and_back])
  stroke(tab, [(510, 200), (800, 200)])
  stroke(tab, [(570, 200), (550, 200)])
  expect matches(only_cushion(tab), [(550, 220), (550, 180)])
}

test "a cushion that was dragged into a rail comes back as soon as it's dragged again" {
  tab = tab_with([[(500, 200), (40, 200), (300, 200)]])
  stroke(tab, [(30, 200), (-35, 200)])
  stroke(tab, [(4, 200), (34, 200)])
  expect matches(only_cushion(tab), [(34, 180), (34, 220)])
}

test "whatever stopped a cushion, the next drag moves it just as far as the hand goes" {
  set_time_limit(120s)

  // Each figure's one cushion is pushed one way: into the open, into each rail, or at the ball.
  (start, corner, (x, y)) = each(
    ((100, 200), (500, 200), (1, 0)),
    ((500, 200), (40, 200), (-1, 0)),
    ((500, 200), (960, 200), (1, 0)),
    ((300, 400), (300, 40), (0, -1)),
    ((300, 100), (300, 500), (0, 1)),
    ((447, 200), (500, 200), (-1, 0)),
  )
  tab = tab_with([[start, corner, start]])
  drag_cushion(tab, 70 * x, 70 * y)
  stopped = cushion_middle(tab)
  drag_cushion(tab, -20 * x, -20 * y)
  expect cushion_middle(tab).distance_to(stopped - Vector(F64(x), F64(y)) * 20.0) < 1.0
}

test "a cushion that's hit out of turn is named, and tagged on the cloth" {
  tab = tab_with([[(100, 200), (300, 200), (300, 400), (600, 400), (600, 200), (700, 100)]])
  stroke(tab, [(307, 193), (307, 143)])
  expect call(tab) == ["Not complete", "Cushion 1 was next, but the ball hit cushion 4."]
  expect tab.texts(css(".tag")) == ["1", "4"] and tab.texts(css(".beads li"))[0] == "4"
}

test "a ball that misses its cushion can drop into a pocket" {
  tab = tab_with([[(500, 400), (500, 100), (500, 300)]])
  expect tab.count(css(".ball.pocketed")) == 0
  stroke(tab, [(500, 90), (545, 90)])
  expect call(tab) == ["Not complete", "Cushion 1 was next, but the ball dropped into a pocket."]
  expect matches(chalk(tab), [(500, 400), (500, 14), (500, 14)])
  expect tab.count(css(".ball.pocketed")) == 1
}

test "a long run of stray contacts is cut short, and the rest are counted" {
  tab = tab_with([
    [
      (100, 100), (100, 400), (900, 400), (900, 340), (200, 340), (200, 280), (900, 280),
      (900, 220),
      (200, 220), (200, 160), (900, 160), (900, 100), (200, 100),
    ],
  ])

  // The ball has 4900 to roll. It meets a rail after 433, and then after every 526: nine in all.
  stroke(tab, [(93, 407), (43, 407)])
  expect tab.texts(css(".beads li")) == List.filled(8, Text("rail")) + ["and 1 more"]
}

test "a drag that's still held when the figure is replaced doesn't bump the new one" {
  tab = tab_with([star])
  stroke(tab, [(610, 460)])
  tab.finger_down(table_top, 610, 460)
  tab.finger_move(table_top, 630, 460)
  tab.press_in("House", "enter")
  tab.finger_move(table_top, 650, 460)
  expect tab.is_disabled("Restore")

  if each(true, false) { tab.finger_up() } else { tab.cancel_touch() }
  skip_to_end(tab)
  expect tab.is_disabled("Restore") and call(tab)[0] == "Shot complete"
}

test "a tap that's still held when the figure is replaced doesn't bump the new one" {
  tab = open_tab("/")
  tab.click("House")

  // The house and the star each have a cushion here.
  tab.finger_down(table_top, 500, 42)
  tab.press_in("Star", "enter")
  tab.finger_up()
  expect tab.is_disabled("Restore")
}

test "whatever a finger was doing, a figure that arrives under it is left unbumped" {
  set_time_limit(120s)
  tab = open_tab("/")
  tab.click("Star")
  tab.click("House")

  // The finger is on a cushion of both figures, near one, or on one that only the star has.
  (x, y) = each((500.0, 42.0), (500.0, 26.0), (738.0, 215.0))
  tab.finger_down(table_top, x, y)
  tab.press_in(each("Star", "Undo"), "enter")
  tab.finger_move(table_top, x + each(0.0, 15.0), y)
  if each(true, false) { tab.finger_up() } else { tab.cancel_touch() }

  skip_to_end(tab)
  expect tab.is_disabled("Restore") and call(tab)[0] == "Shot complete"
}
