import test_tabs { BrowserTab, open_tab, wait }
import ./player {
  all_match, begin_stroke, call, chalk, chalk_lines, matches, point_at, posts, skip_to_end, spots,
  stroke, table_top, trace_out,
}

with test_tabs

// Something that can happen in the middle of a stroke without the hand having let go.
type Disturbance =
  | second_press
  | other_finger
  | sample
  | clear
  | fill
  | undo
  | undo_and_redo
  | replay

fn disturb(tab: BrowserTab, disturbance: Disturbance) {
  match disturbance {
    :second_press => tab.fire_event(table_top, "pointerdown")
    :other_finger => {
      tab.finger_down(table_top, 900, 60)
      tab.finger_up()
    }
    :sample => tab.press_in("Star", "enter")
    :clear => tab.press_in("Clear", "enter")
    :fill => tab.press_in("Fill the table", "enter")
    :undo => tab.press_in("Undo", "enter")
    :undo_and_redo => {
      tab.press_in("Undo", "enter")
      tab.press_in("Redo", "enter")
    }
    :replay => tab.press_in("Replay", "enter")
  }
}

test "whatever happens during a stroke, all of it is played when the hand lets go" {
  set_time_limit(120s)
  tab = open_tab("/")
  stroke(tab, [(50, 500), (200, 500)])
  is_joined = each(true, false)
  if not is_joined { skip_to_end(tab) }

  begin_stroke(tab, [(100, 100), (300, 400), (500, 100)])
  disturb(tab, each(Disturbance.all))
  point_at(tab, (700, 400))
  tab.pointer_up()

  skip_to_end(tab)
  var drawn: List<List<(Int, Int)>> = [[(100, 100), (300, 400), (500, 100), (700, 400)]]
  if is_joined { drawn.insert(0, [(50, 500), (200, 500)]) }
  expect all_match(chalk_lines(tab), drawn)
}

fn after_first_post() -> BrowserTab {
  tab = open_tab("/#2.AMgAZADIANI")
  tab.set_frame_rate(10)
  tab.click("Clear")
  stroke(tab, posts[0])
  tab
}

fn brush_with_palm(tab: BrowserTab) {
  wait(100ms)
  tab.finger_down(table_top, 800, 450)
  tab.cancel_touch()
}

test "a palm that's canceled between two posts doesn't part them" {
  tab = after_first_post()
  brush_with_palm(tab)
  wait(300ms)
  trace_out(tab, posts[1])
  expect all_match(chalk_lines(tab), posts[..2]) and spots(tab) == []
}

test "after a canceled palm the ball is still struck, and a stroke then starts a new figure" {
  tab = after_first_post()
  brush_with_palm(tab)
  wait(1300ms)
  expect call(tab) == ["Lining up", "Not finished? Draw again now to add to it."]
  wait(600ms)
  expect call(tab)[0] == "Rolling" and 150.0 < chalk(tab)[1].y < 400.0
  trace_out(tab, posts[1])
  expect all_match(chalk_lines(tab), posts[1..2])
}

type Act = palm_lands | palm_slides | palm_is_canceled | post_begins

// Does each act at its time, which is in milliseconds after the first post.
fn act_out(tab: BrowserTab, acts: [(Int, Act)]) {
  var now = 0
  for (time, act) in acts.sorted_by(it => it.0) {
    wait(Duration.from_ms(time - replace(edit now, time)))
    match act {
      :palm_lands => tab.finger_down(table_top, 800, 450)
      :palm_slides => tab.finger_move(table_top, 850, 400)
      :palm_is_canceled => tab.cancel_touch()
      :post_begins => begin_stroke(tab, posts[1])
    }
  }
}

// A touch that's canceled, before the strike, after it or across it.
fn any_palm() -> List<(Int, Act)> {
  (from, to) = each((100, 200), (100, 1000), (100, 1800), (1400, 1600), (1700, 1800))
  var acts: List<(Int, Act)> = [(from, :palm_lands), (to, :palm_is_canceled)]
  if each(false, true) { acts.insert(1, (from, :palm_slides)) }
  acts
}

test "whenever a palm is canceled, a post joins just if it began within a second and a half" {
  set_time_limit(120s)
  tab = after_first_post()
  begins = each(50, 400, 1450, 1550, 1900)
  act_out(tab, any_palm() + [(begins, Act.post_begins)])
  tab.pointer_up()
  skip_to_end(tab)
  expect all_match(chalk_lines(tab), if begins < 1500 { posts[..2] } else { posts[1..2] })
  expect spots(tab) == []
}

test "a palm that lands before the strike only holds it until it's canceled" {
  set_time_limit(120s)
  tab = after_first_post()
  if each(false, true) { tab.press_in("Keep drawing", "space") }
  palm = any_palm()
  (landed, canceled) = (palm[0].0, palm[palm.size - 1].0)
  if landed >= 1500 { return }

  act_out(tab, palm)
  if canceled < 1500 {
    wait(Duration.from_ms(1450 - canceled))
    expect call(tab)[0] == "Lining up"
  }

  wait(400ms)
  expect call(tab)[0] == "Rolling" and 150.0 < chalk(tab)[1].y < 300.0
}

test "a finger that rests on the cloth shuts out a stroke, if it's lifted and not canceled" {
  tab = after_first_post()
  tab.finger_down(table_top, 800, 450)
  begin_stroke(tab, posts[1])
  tab.finger_up()
  point_at(tab, (600, 400))
  tab.pointer_up()
  skip_to_end(tab)
  expect all_match(chalk_lines(tab), posts[..1]) and matches(spots(tab), [(800, 450)])
}
