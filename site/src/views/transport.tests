// Where the controls are. What each one does is tested beside the state that it changes.
import test_tabs { css, open_tab }
import ../player { peak_link, table_top }

with test_tabs

test "Keep drawing is near the table on a phone, and the table stays put when it's switched" {
  tab = open_tab("/")
  tab.resize(each(320, 360, 390, 1000, 1280), 740)
  (table_box, switch) = (tab.bounding_box(table_top), tab.bounding_box("Keep drawing"))
  expect 0.0 < switch.y - (table_box.y + table_box.height) < 80.0
  tab.press_in("Keep drawing", "space")
  expect tab.is_checked("Keep drawing") and tab.bounding_box(table_top) == table_box
  expect not tab.overflows_horizontally(css("html"))
}

test "Redo is beside Undo on a phone" {
  tab = open_tab("/")
  tab.resize(each(320, 360, 390), 740)
  (back, forward) = (tab.bounding_box("Undo"), tab.bounding_box("Redo"))
  expect forward.y == back.y and (forward.x - back.x).is_near(back.width, 1.0)
  expect not tab.overflows_horizontally(css("html"))
}

test "Fill the table is beside Clear, on a phone too" {
  tab = open_tab(peak_link)
  tab.resize(each(320, 360, 390, 1280), 740)
  (clear, button) = (tab.bounding_box("Clear"), tab.bounding_box("Fill the table"))
  expect button.y == clear.y and (button.x - clear.x).is_near(clear.width, 1.0)
  expect not tab.overflows_horizontally(css("html"))
}
