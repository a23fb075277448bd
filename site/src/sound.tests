import test_tabs { open_tab, wait }
import ./player { call }

expect pitch_at(540) == 261.63
expect pitch_at(0).is_near(1046.52, 1e-6)

test "the sound starts off, and a shot plays to its end with it on" with test_tabs {
  tab = open_tab("/")
  tab.set_frame_rate(10)
  expect not tab.is_checked("Sound")
  tab.click("Sound")
  tab.click("Star")
  wait(7s)
  expect tab.is_checked("Sound") and call(tab)[0] == "Shot complete"
}
