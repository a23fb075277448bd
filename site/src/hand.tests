// What pointers do at the table: strokes first, then palms, and then taps and drags on cushions.
import test_tabs { BrowserTab, css, open_tab, wait }
import ./player {
  all_match, begin_stroke, call, chalk, chalk_lines, cushion_middle, drag_cushion, matches,
  numbers_in, only_cushion, point_at, points_in, posts, skip_to_end, spots, stroke, tab_with,
  table_top, there_and_back, trace_out,
}
import ./rules/figures { star }
import ./rules/vector { Vector }

with test_tabs

test "a stray tap leaves the figure alone" {
  tab = open_tab("/")
  trace_out(tab, star)
  stroke(tab, [(850, 400), (855, 405)])
  expect matches(chalk(tab), star)
}

test "starting a stroke stops the shot that was playing" {
  tab = open_tab("/")
  tab.finger_down(table_top, 900, 60)
  tab.finger_move(table_top, 800, 60)
  tab.cancel_touch()
  expect call(tab)[0] == "Shot complete"
}

test "a second finger doesn't join in, and a stroke that's interrupted is forgotten" {
  tab = open_tab("/")
  trace_out(tab, star)
  tab.finger_down(table_top, 100, 100)
  tab.finger_move(table_top, 200, 300)
  tab.finger_down(table_top, 900, 400, finger: 2)
  tab.finger_move(table_top, 900, 100, finger: 2)
  tab.finger_up(finger: 2)
  line = points_in(tab, ".sketch", "points")
  expect line.last() == Vector(200, 300) and line.all(point => point.x <= 200.0)
  tab.cancel_touch()
  expect matches(chalk(tab), star)
}

// A menu that opens during a stroke swallows the release, so the page next hears another press.
test "a stroke whose release was never reported is played at the next click" {
  tab = open_tab("/")
  begin_stroke(tab, star)
  tab.fire_event(table_top, "pointerdown")
  tab.pointer_up()
  skip_to_end(tab)
  expect matches(chalk(tab), star)
}

// Something that can happen in the middle of a stroke without the hand having let go.
type Disturbance =
  | second_press
  | other_finger
  | sample
  | clear
  | fill
  | undo
  | undo_and_redo
  | replay

fn disturb(tab: BrowserTab, disturbance: Disturbance) {
  match disturbance {
    :second_press => tab.fire_event(table_top, "pointerdown")
    :other_finger => {
      tab.finger_down(table_top, 900, 60)
      tab.finger_up()
    }
    :sample => tab.press_in("Star", "enter")
    :clear => tab.press_in("Clear", "enter")
    :fill => tab.press_in("Fill the table", "enter")
    :undo => tab.press_in("Undo", "enter")
    :undo_and_redo => {
      tab.press_in("Undo", "enter")
      tab.press_in("Redo", "enter")
    }
    :replay => tab.press_in("Replay", "enter")
  }
}

test "whatever happens during a stroke, all of it is played when the hand lets go" {
  set_time_limit(120s)
  tab = open_tab("/")
  stroke(tab, [(50, 500), (200, 500)])
  is_joined = each(true, false)
  if not is_joined { skip_to_end(tab) }

  begin_stroke(tab, [(100, 100), (300, 400), (500, 100)])
  disturb(tab, each(Disturbance.all))
  point_at(tab, (700, 400))
  tab.pointer_up()

  skip_to_end(tab)
  var drawn: List<List<(Int, Int)>> = [[(100, 100), (300, 400), (500, 100), (700, 400)]]
  if is_joined { drawn.insert(0, [(50, 500), (200, 500)]) }
  expect all_match(chalk_lines(tab), drawn)
}

fn after_first_post() -> BrowserTab {
  tab = open_tab("/#2.AMgAZADIANI")
  tab.set_frame_rate(10)
  tab.click("Clear")
  stroke(tab, posts[0])
  tab
}

fn brush_with_palm(tab: BrowserTab) {
  wait(100ms)
  tab.finger_down(table_top, 800, 450)
  tab.cancel_touch()
}

test "a palm that's canceled between two posts doesn't part them" {
  tab = after_first_post()
  brush_with_palm(tab)
  wait(300ms)
  trace_out(tab, posts[1])
  expect all_match(chalk_lines(tab), posts[..2]) and spots(tab) == []
}

test "after a canceled palm the ball is still struck, and a stroke then starts a new figure" {
  tab = after_first_post()
  brush_with_palm(tab)
  wait(1300ms)
  expect call(tab) == ["Lining up", "Not finished? Draw again now to add to it."]
  wait(600ms)
  expect call(tab)[0] == "Rolling" and 150.0 < chalk(tab)[1].y < 400.0
  trace_out(tab, posts[1])
  expect all_match(chalk_lines(tab), posts[1..2])
}

type Act = palm_lands | palm_slides | palm_is_canceled | post_begins

// Does each act at its time, which is in milliseconds after the first post.
fn act_out(tab: BrowserTab, acts: [(Int, Act)]) {
  var now = 0
  for (time, act) in acts.sorted_by(it => it.0) {
    wait(Duration.from_ms(time - replace(edit now, time)))
    match act {
      :palm_lands => tab.finger_down(table_top, 800, 450)
      :palm_slides => tab.finger_move(table_top, 850, 400)
      :palm_is_canceled => tab.cancel_touch()
      :post_begins => begin_stroke(tab, posts[1])
    }
  }
}

// A touch that's canceled, before the strike, after it or across it.
fn any_palm() -> List<(Int, Act)> {
  (from, to) = each((100, 200), (100, 1000), (100, 1800), (1400, 1600), (1700, 1800))
  var acts: List<(Int, Act)> = [(from, :palm_lands), (to, :palm_is_canceled)]
  if each(false, true) { acts.insert(1, (from, :palm_slides)) }
  acts
}

test "whenever a palm is canceled, a post joins just if it began within a second and a half" {
  set_time_limit(120s)
  tab = after_first_post()
  begins = each(50, 400, 1450, 1550, 1900)
  act_out(tab, any_palm() + [(begins, Act.post_begins)])
  tab.pointer_up()
  skip_to_end(tab)
  expect all_match(chalk_lines(tab), if begins < 1500 { posts[..2] } else { posts[1..2] })
  expect spots(tab) == []
}

test "a palm that lands before the strike only holds it until it's canceled" {
  set_time_limit(120s)
  tab = after_first_post()
  if each(false, true) { tab.press_in("Keep drawing", "space") }
  palm = any_palm()
  (landed, canceled) = (palm[0].0, palm[palm.size - 1].0)
  if landed >= 1500 { return }

  act_out(tab, palm)
  if canceled < 1500 {
    wait(Duration.from_ms(1450 - canceled))
    expect call(tab)[0] == "Lining up"
  }

  wait(400ms)
  expect call(tab)[0] == "Rolling" and 150.0 < chalk(tab)[1].y < 300.0
}

test "a finger that rests on the cloth shuts out a stroke, if it's lifted and not canceled" {
  tab = after_first_post()
  tab.finger_down(table_top, 800, 450)
  begin_stroke(tab, posts[1])
  tab.finger_up()
  point_at(tab, (600, 400))
  tab.pointer_up()
  skip_to_end(tab)
  expect all_match(chalk_lines(tab), posts[..1]) and matches(spots(tab), [(800, 450)])
}

test "tapping a cushion spoils the star, and Restore brings it back for the replay" {
  tab = tab_with([star])
  expect tab.is_disabled("Restore")
  stroke(tab, [(610, 460)])
  expect call(tab)[0] == "Lining up"
  skip_to_end(tab)
  expect call(tab) == ["Not complete", "Cushion 3 was next, but the ball hit the rail."]
  expect matches(chalk(tab)[..2], star[..2])
  expect tab.texts(css(".beads .planned")) == ["1", "2"] and tab.texts(css(".stray"))[0] == "rail"
  expect tab.texts(css(".tag")) == ["2", "3"] and tab.texts(css(".tag.bumped")) == ["2"]

  // The third run should climb at 34 degrees. It climbs at 46, and so meets the top rail at x
  // = 173.
  expect numbers_in(tab, ".wrong-contact", "cx")[0].round() == 173.0
  expect numbers_in(tab, ".wrong-contact", "cy")[0].round() == 7.0
  expect matches(points_in(tab, ".intended", "points"), star)

  tab.click("Restore")
  expect call(tab)[0] == "Lining up"
  skip_to_end(tab)
  expect call(tab)[0] == "Shot complete" and matches(chalk(tab), star)
  expect tab.count(css(".bumped, .intended, .wrong-contact")) == 0
}

test "only one cushion is bumped at a time, and a second tap restores it" {
  tab = tab_with([star])
  stroke(tab, [(610, 460)])
  stroke(tab, [(450, 40)])
  expect tab.count(css(".cushion.bumped")) == 1 and tab.texts(css(".tag.bumped")) == ["1"]
  stroke(tab, [(450, 40)])
  expect tab.count(css(".cushion.bumped")) == 0
}

test "the chalk follows a cushion that's dragged, and a second drag goes on from the first" {
  tab = tab_with([there_and_back])
  stroke(tab, [(510, 200), (490, 200)])
  expect matches(chalk(tab), [(100, 200), (480, 200), (160, 200)])
  expect call(tab)[0] == "Complete, but crooked"

  stroke(tab, [(490, 200), (490, 240)])
  expect matches(only_cushion(tab), [(490, 260), (490, 220)])
  expect matches(chalk(tab), [(100, 200), (800, 200)])
  expect call(tab) == ["Not complete", "The ball stopped without reaching cushion 1."]
}

test "a drag that's interrupted leaves the cushion where it was" {
  tab = tab_with([there_and_back])
  tab.finger_down(table_top, 510, 200)
  tab.finger_move(table_top, 510, 240)
  expect call(tab)[0] == "Not complete"
  tab.cancel_touch()
  expect matches(chalk(tab), there_and_back) and tab.is_disabled("Restore")
}

test "a new figure starts with nothing bumped" {
  tab = tab_with([star])
  stroke(tab, [(610, 460)])
  trace_out(tab, [(100, 100), (200, 400), (300, 100), (400, 400)])
  expect call(tab)[0] == "Shot complete" and tab.is_disabled("Restore")
}

test "a cushion that was dragged as far as it goes comes back as soon as it's dragged again" {
  tab = tab_with([there_and_back])
  stroke(tab, [(510, 200), (800, 200)])
  stroke(tab, [(570, 200), (550, 200)])
  expect matches(only_cushion(tab), [(550, 220), (550, 180)])
}

test "a cushion that was dragged into a rail comes back as soon as it's dragged again" {
  tab = tab_with([[(500, 200), (40, 200), (300, 200)]])
  stroke(tab, [(30, 200), (-35, 200)])
  stroke(tab, [(4, 200), (34, 200)])
  expect matches(only_cushion(tab), [(34, 180), (34, 220)])
}

test "whatever stopped a cushion, the next drag moves it just as far as the hand goes" {
  set_time_limit(120s)

  // Each figure's one cushion is pushed one way: into the open, into each rail, or at the ball.
  (start, corner, (x, y)) = each(
    ((100, 200), (500, 200), (1, 0)),
    ((500, 200), (40, 200), (-1, 0)),
    ((500, 200), (960, 200), (1, 0)),
    ((300, 400), (300, 40), (0, -1)),
    ((300, 100), (300, 500), (0, 1)),
    ((447, 200), (500, 200), (-1, 0)),
  )
  tab = tab_with([[start, corner, start]])
  drag_cushion(tab, 70 * x, 70 * y)
  stopped = cushion_middle(tab)
  drag_cushion(tab, -20 * x, -20 * y)
  expect cushion_middle(tab).distance_to(stopped - Vector(F64(x), F64(y)) * 20.0) < 1.0
}

test "a drag that's still held when the figure is replaced doesn't bump the new one" {
  tab = tab_with([star])
  stroke(tab, [(610, 460)])
  tab.finger_down(table_top, 610, 460)
  tab.finger_move(table_top, 630, 460)
  tab.press_in("House", "enter")
  tab.finger_move(table_top, 650, 460)
  expect tab.is_disabled("Restore")

  if each(true, false) { tab.finger_up() } else { tab.cancel_touch() }
  skip_to_end(tab)
  expect tab.is_disabled("Restore") and call(tab)[0] == "Shot complete"
}

test "a tap that's still held when the figure is replaced doesn't bump the new one" {
  tab = open_tab("/")
  tab.click("House")

  // The house and the star each have a cushion here.
  tab.finger_down(table_top, 500, 42)
  tab.press_in("Star", "enter")
  tab.finger_up()
  expect tab.is_disabled("Restore")
}

test "whatever a finger was doing, a figure that arrives under it is left unbumped" {
  set_time_limit(120s)
  tab = open_tab("/")
  tab.click("Star")
  tab.click("House")

  // The finger is on a cushion of both figures, near one, or on one that only the star has.
  (x, y) = each((500.0, 42.0), (500.0, 26.0), (738.0, 215.0))
  tab.finger_down(table_top, x, y)
  tab.press_in(each("Star", "Undo"), "enter")
  tab.finger_move(table_top, x + each(0.0, 15.0), y)
  if each(true, false) { tab.finger_up() } else { tab.cancel_touch() }

  skip_to_end(tab)
  expect tab.is_disabled("Restore") and call(tab)[0] == "Shot complete"
}
