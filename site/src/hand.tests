import test_tabs { BrowserTab, open_tab }
import ./player { all_follow, begin_stroke, chalk_lines, point_at, skip_to_end, stroke, table_top }

with test_tabs

// Something that can happen in the middle of a stroke without the hand having let go.
type Disturbance =
  | second_press
  | other_finger
  | sample
  | clear
  | fill
  | undo
  | undo_and_redo
  | replay

fn disturb(tab: BrowserTab, disturbance: Disturbance) {
  match disturbance {
    :second_press => tab.fire_event(table_top, "pointerdown")
    :other_finger => {
      tab.finger_down(table_top, 900, 60)
      tab.finger_up()
    }
    :sample => tab.press_in("Star", "enter")
    :clear => tab.press_in("Clear", "enter")
    :fill => tab.press_in("Fill the table", "enter")
    :undo => tab.press_in("Undo", "enter")
    :undo_and_redo => {
      tab.press_in("Undo", "enter")
      tab.press_in("Redo", "enter")
    }
    :replay => tab.press_in("Replay", "enter")
  }
}

test "whatever happens during a stroke, all of it is played when the hand lets go" {
  set_time_limit(120s)
  tab = open_tab("/")
  stroke(tab, [(50, 500), (200, 500)])
  is_joined = each(true, false)
  if not is_joined { skip_to_end(tab) }

  begin_stroke(tab, [(100, 100), (300, 400), (500, 100)])
  disturb(tab, each(Disturbance.all))
  point_at(tab, (700, 400))
  tab.pointer_up()

  skip_to_end(tab)
  var drawn: List<List<(Int, Int)>> = [[(100, 100), (300, 400), (500, 100), (700, 400)]]
  if is_joined { drawn.insert(0, [(50, 500), (200, 500)]) }
  expect all_follow(chalk_lines(tab), drawn)
}
